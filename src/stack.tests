type FewBytes = Int where 0 <= it <= 20

data Change { consumed: u8, result: FewBytes, scratch: FewBytes }

test "a result that's larger than its inputs slides over them and over itself" {
  var stack = Stack.new(12)
  stack.combine(0, 3, 0, (_, edit output, edit _scratch) => output.copy_from("abc"))
  stack.combine(2, 5, 1, (results, edit output, edit scratch) => {
    expect results == "abc".bytes
    output.copy_from("12345")
    scratch.fill('s')
  })

  expect stack.bytes[..stack.top] == "a12345".bytes
  expect stack.high_water() == 9
}

test "the stack holds what a plain list would" (changes: List<Change>) {
  var stack = Stack.new(40 * changes.size), model = List<u8>(), peak = 0
  for at, change in changes {
    made = List.filled_by(change.result, i => u8(1 + (31 * at + i) % 254))
    peak = max(peak, model.size + change.result + change.scratch)
    before = copy model
    consumed = model.split_off(model.size - Int(change.consumed) % (model.size + 1))
    model.extend(made)

    stack.combine(
      consumed.size,
      made.size,
      change.scratch,
      (results, edit output, edit scratch) => {
        output.copy_from(made)
        scratch.fill(255)
        expect results == before and scratch.size == change.scratch
      },
    )

    expect stack.bytes[..stack.top] == model
    expect stack.high_water() == peak
  }
}
