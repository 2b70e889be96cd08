// What a step does when it runs. It stands in for real work by touching every byte that the step
// is given, so that damage to any input changes the final checksum.
import splitmix
import xxh

// A hash of all that a step read. It's kept beside the step's result, outside the region, since a
// result of a few bytes or none can't carry that to the final checksum.
pub type Stamp = u64

pub fn checksum(bytes: [u8], stamp: Stamp) -> u64 { xxh.xxh64(bytes, stamp) }

// `inputs_sum` is the wrapping sum of the inputs' checksums, so their order doesn't matter.
pub fn perform(name: [u8], inputs_sum: u64, edit output: [u8], edit scratch: [u8]) -> Stamp {
  seed = xxh.xxh64(name, inputs_sum)
  fill(edit scratch, seed)
  stamp = xxh.xxh64(scratch, seed)
  fill(edit output, stamp)
  stamp
}

const low_bits: u64 = 0x0101_0101_0101_0101

// Writes a pattern that depends on the seed and the position. None of its bytes is zero, which is
// how a used byte of the region is told from an unused one.
fn fill(edit bytes: [u8], seed: u64) {
  var word = seed
  whole_words = bytes.size / 8
  for i in 0..whole_words {
    bytes.store_le64(8 * i, word | low_bits)
    word = word +% splitmix.increment
  }

  for edit byte in bytes[8 * whole_words..] {
    byte = u8.wrap(word) | 1
    word >>= 8
  }
}

test "every byte is written, and none with a zero" (name: List<u8>, inputs_sum: u64, size: u8) {
  var output = List.filled(size, u8(0)), scratch = List.filled(255 - size, u8(0))
  _ = perform(name, inputs_sum, edit output, edit scratch)
  expect not output.has(0) and not scratch.has(0)
}

test "a change to any byte of an input changes the result" {
  var input = List.filled(41, u8(7)), results = Set<List<u8>>()
  for at in 0..input.size {
    input[at] = 9
    var output = List.filled(8, u8(0)), scratch = List.filled(3, u8(0))
    _ = perform("step", checksum(input, 0), edit output, edit scratch)
    results.add(output)
  }

  expect results.size == input.size
}
