// Words the reasons that steps are refused. main.stet escapes each message as it prints it.
import system
import ./alignment { Alignment, packed }
import ./graph { Flaw }
import ./parser { Problem }

pub fn describe_problem(problem: Problem) -> Text {
  match problem {
    :missing_size(line) => "line {line}: expected a name, a result size and a scratch size"
    :bad_size(line, word) => "line {line}: {quoted(word)} isn't a size from 0 to {Int.max_value()}"
    :control_character(line, name) => "line {line}: the name {quoted(name)} has a control character"
    :defined_twice(name) => "step {quoted(name)} is defined twice"
    :unknown_input(name) => "input {quoted(name)} isn't a step"
    :too_many_steps => "there are more than {u32.max_value()} steps or inputs"
  }
}

pub fn describe_flaw(flaw: Flaw, names: [[u8]]) -> Text {
  match flaw {
    :empty => "there are no steps"
    :repeated_input(user, input) => "step {quoted(names[user])} lists {quoted(names[input])} twice"
    :two_final_steps(a, b) =>
      "nothing uses {quoted(names[a])} or {quoted(names[b])}, but there must be just one final step"
    :cycle(at) => "step {quoted(names[at])} depends on itself"
  }
}

pub fn describe_too_large(alignment: Alignment) -> Text {
  need = "finishing one branch at a time needs more than {Int.max_value()} bytes"
  if alignment == packed { return need }
  "{need}, once the peak is rounded up to a multiple of {alignment.bytes}"
}

// A character that isn't ASCII may be invisible or look like another, so such a word is spelled
// out too. Between the quotes, a byte that isn't UTF-8 is printed like this: \x{ff}.
fn quoted(word: [u8]) -> Text {
  in_quotes = "'{system.decode_file_name(word)}'"
  if word.is_ascii() { in_quotes } else { "{in_quotes} ({spelling(word)})" }
}

fn spelling(word: [u8]) -> Text {
  var text = ""
  for byte in word {
    if byte < 128 { text.push(byte) } else { text.add("\\x{byte.hex(2)}") }
  }

  text
}
