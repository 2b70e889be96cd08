// Reads a list of steps, one to a line and in any order:
//
//     NAME RESULT SCRATCH INPUT...
//
// A word that begins with # starts a comment.
import ./lines { Lines }
import ./listing { ByteCount, ListedStep, Listing, inputs_cover, is_well_formed }
import ./name_table { HashKey, NameTable, are_positions }

// `names` has each step's name, borrowed from the source.
pub data Parsed { listing: Listing, names: List<[u8]> }

pub type Problem =
  | missing_size(line: Int)
  | bad_size(line: Int, word: List<u8>)
  | control_character(line: Int, name: List<u8>)
  | defined_twice(name: List<u8>)
  | unknown_input(name: List<u8>)
  | too_many_steps

const printable_ascii = ascii_set_where(byte => byte is ' '..='~')

// A control character is a byte below 32, byte 127, or U+0080 to U+009F in UTF-8.
pub fn has_control(name: [u8]) -> Bool {
  any at, byte in name {
    byte < 32 or byte == 127 or (at > 0 and name[at - 1] == 0xc2 and 0x80 <= byte <= 0x9f)
  }
}

pub fn parse(source: [u8]) -> Parsed {
  claim if succeeds {
    is_well_formed(result.listing) and result.names.size == result.listing.steps.size
  }

  claim if succeeds {
    every name in result.names { not has_control(name) }
  }

  var steps = List<ListedStep>(), names = List<[u8]>(), input_names = List<[u8]>(), line_number = 0
  for line in Lines.of(source) {
    invariant names.size == steps.size and inputs_cover(steps, input_names.size)

    line_number += 1
    var words = line.words()
    name = uncommented(words.next()) else continue
    check_name(name, line_number)
    result = parse_size(uncommented(words.next()), line_number)
    scratch = parse_size(uncommented(words.next()), line_number)
    inputs_start = count_of(input_names)
    while uncommented(words.next()) is some(input) {
      check_name(input, line_number)
      input_names.push(input)
    }

    steps.push(ListedStep { result, scratch, inputs_start, inputs_end: count_of(input_names) })
    names.push(name)
  }

  inputs = resolve(names, input_names)
  Parsed { listing: Listing { steps, inputs }, names }
}

fn uncommented(word: [u8]?) -> [u8]? {
  if (try word).starts_with("#") { none } else { word }
}

fn check_name(name: [u8], line: Int) {
  claim fails == has_control(name)

  // Most names are all printable ASCII, which can be checked many bytes at a time.
  if name.skip(0, printable_ascii) == name.size { return }
  if has_control(name) { fail Problem.control_character(line, name) }
}

fn parse_size(word: [u8]?, line: Int) -> ByteCount {
  digits = word else fail Problem.missing_size(line)
  digits.parse_digits(10) else fail Problem.bad_size(line, digits)
}

// Steps are numbered in 32 bits.
fn count_of(names: [[u8]]) -> u32 { u32.of(names.size) else fail Problem.too_many_steps }

// Returns the position in `names` of each input.
fn resolve(names: [[u8]], input_names: [[u8]]) -> List<u32> {
  claim if succeeds {
    names.size <= u32.max_value() and are_positions(result, input_names, names)
  }

  if names.size > u32.max_value() { fail Problem.too_many_steps }
  var key: HashKey = [0; 16]
  key.copy_from(Random.bytes(key.size))
  known = NameTable.of(names, key) catch repeated { fail Problem.defined_twice(names[repeated.at]) }

  known.find_all(input_names) catch missing { fail Problem.unknown_input(input_names[missing.at]) }
}
