import ./alignment { packed }

type FewBytes = Int where 0 <= it <= 20

data Change { consumed: u8, result: FewBytes, scratch: FewBytes }

test "a result that's larger than its inputs slides over them and over itself" {
  var stack = Stack.new(12, packed)
  stack.combine(0, 3, 0, (_, edit output, edit _scratch) => output.copy_from("abc"))
  stack.combine(2, 5, 1, (results, edit output, edit scratch) => {
    expect results == "abc".bytes
    output.copy_from("12345")
    scratch.fill('s')
  })

  expect stack.bytes[..stack.top] == "a12345".bytes
  expect stack.high_water() == 9
}

test "the stack holds what a plain list would" (changes: List<Change>) {
  var stack = Stack.new(40 * changes.size, packed), model = List<u8>(), peak = 0
  for at, change in changes {
    made = List.filled_by(change.result, i => u8(1 + (31 * at + i) % 254))
    peak = max(peak, model.size + change.result + change.scratch)
    before = copy model
    consumed = model.split_off(model.size - Int(change.consumed) % (model.size + 1))
    model.extend(made)

    stack.combine(
      consumed.size,
      made.size,
      change.scratch,
      (results, edit output, edit scratch) => {
        output.copy_from(made)
        scratch.fill(255)
        expect results == before and scratch.size == change.scratch
      },
    )

    expect stack.bytes[..stack.top] == model
    expect stack.high_water() == peak
  }
}

test "aligned results and scratch have gaps between them, which aren't written" {
  var stack = Stack.new(14, Alignment { bytes: 4 })
  stack.combine(0, 1, 0, (_, edit output, edit _scratch) => output.copy_from("a"))
  stack.combine(0, 1, 0, (_, edit output, edit _scratch) => output.copy_from("b"))
  stack.combine(1, 3, 2, (_, edit output, edit scratch) => {
    output.copy_from("123")
    scratch.fill('s')
  })

  expect stack.bytes.replace([0], ".") == "a...123.123.ss".bytes
  expect stack.top == 7
}

test "a result or a scratch of size 0 needs no room, even for a gap" {
  var stack = Stack.new(1, Alignment { bytes: 8 })
  stack.combine(0, 1, 0, (_, edit output, edit _scratch) => output.copy_from("a"))
  stack.combine(0, 0, 0, (results, edit _output, edit _scratch) => { expect results == "a".bytes })

  expect stack.top == 1
}
