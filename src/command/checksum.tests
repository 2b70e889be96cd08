// What changes the checksum, and what doesn't.
import server/scenarios
import /src/main { with_tool }
import ./helpers { expect_printed, printed_checksum }

with scenarios

test "steps that use no bytes at all still run, and have a checksum" {
  lines = """
    0 0 0 0 a
    0 0 0 0 all
    peak 0
    used 0
    checksum 34b0014d927c92e3
    """

  expect_printed("", "all 0 0 a\na 0 0\n", lines)
}

test "the checksum sees beneath a result of size 0" {
  with_tool(() => {
    expect printed_checksum("a 8 0 b\nb 0 0 c\nc 5 5")
      != printed_checksum("a 8 0 b\nb 0 9 d\nd 7 5")
    expect printed_checksum("all 0 0 a b\na 1 2\nb 3 4") != printed_checksum("all 0 0 a\na 1 2")
  })
}

test "the checksum depends on every name, size and input, and not on their order" {
  size = each(0, 1, 8)
  with_tool(() => {
    trees = [
      "a {size} 0 b e\nb {size} 0 c d\nc 0 0\nd 0 0\ne 0 0",
      "z {size} 0 b e\nb {size} 0 c d\nc 0 0\nd 0 0\ne 0 0",
      "a {size} 1 b e\nb {size} 0 c d\nc 0 0\nd 0 0\ne 0 0",
      "a {size} 0 b e\nb {size} 0 z d\nz 0 0\nd 0 0\ne 0 0",
      "a {size} 0 b e\nb {size} 0 c d\nc 1 0\nd 0 0\ne 0 0",
      "a {size} 0 b e\nb {size} 0 c d\nc 0 1\nd 0 0\ne 0 0",
      "a {size} 0 b e\nb {size} 0 c d\nc 0 0\nd 1 0\ne 0 0",
      "a {size} 0 b e\nb {size} 0 c\nc 0 0 d\nd 0 0\ne 0 0",
      "a {size} 0 b d\nb {size} 0 c e\nc 0 0\nd 0 0\ne 0 0",
    ]

    checksums = trees.map(steps => printed_checksum(steps))
    expect Set.of(checksums).size == trees.size
    expect printed_checksum("e 0 0\nd 0 0\nb {size} 0 d c\nc 0 0\na {size} 0 e b") == checksums[0]
  })
}
