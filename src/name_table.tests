const zero_key: HashKey = [0; 16]

fn find(names: [Text], wanted: [Text], key: HashKey) -> List<u32> {
  listed = names.map(name => name.bytes)
  NameTable.of(listed, key).find_all(wanted.map(name => name.bytes))
}

test "it finds what a plain search does" (numbers: List<u8>, wanted: u8, key: HashKey) {
  names = Set.of(numbers).keys().map(number => "s{number}")
  expect find(names, names, key) == List.filled_by(names.size, at => u32(at))
  if names.find("s{wanted}") is some(at) {
    expect find(names, ["s{wanted}"], key) == [u32(at)]
    expect find(names + ["s{wanted}"], [], key) fails Repeated { at: names.size }
  } else {
    expect find(names, names + ["s{wanted}"], key) fails Missing { at: names.size }
  }
}

test "two names with the same tag and the same slot aren't confused" {
  first: Text = "s166391"
  second: Text = "s277450"
  first_hash = siphash.siphash13(zero_key, 0, first)
  second_hash = siphash.siphash13(zero_key, 0, second)
  expect tag_of(first_hash) == tag_of(second_hash) and first_hash % 16 == second_hash % 16

  expect find([first, second], [second, first], zero_key) == [1, 0]
  expect find([first], [second], zero_key) fails Missing { at: 0 }
  expect find([first, second, second], [], zero_key) fails Repeated { at: 2 }
}
