// Where results and scratch may start: at the multiples of a power of two.
import ./listing { ByteCount }

pub data Alignment { bytes: Int } where is_allowed(bytes)

fn is_allowed(bytes: Int) -> Bool { 1 <= bytes <= 1 << 30 and bytes.is_power_of_two() }

Alignment is Shown {
  fn text(self) -> Text { "{@bytes}" }
}

pub Alignment is FromText {
  misfit = "has to be a power of two from 1 to 2^30, in decimal"

  fn read(text: Str) -> Alignment? {
    bytes = try text.parse_digits(10)
    if is_allowed(bytes) { Alignment { bytes } } else { none }
  }
}

// Leaves no gaps.
pub const packed = Alignment { bytes: 1 }

pub spec fn Alignment.divides(self, offset: Int) -> Bool { offset % @bytes == 0 }

// The first multiple that's at or after `size`. It may not fit in an Int.
pub spec fn Alignment.padded(self, size: Int) -> Int {
  opaque

  claim @divides(result) and size <= result < size + @bytes

  size + (@bytes - size % @bytes) % @bytes
}

// The number of bytes from `end` to the first multiple that's at or after it.
pub fn Alignment.gap_after(self, end: ByteCount) -> ByteCount {
  claim end + result == @padded(end)
  claim never panics

  mask = @bytes - 1
  prove (-end) & mask == (@bytes - (end & mask)) & mask by bits
  (-end) & mask
}

// Adds `size` and the gap after it to `other`. Returns none if that doesn't fit in an Int.
pub fn Alignment.add_padded(self, other: ByteCount, size: ByteCount) -> ByteCount? {
  claim (result is none) == (other + @padded(size) > Int.max_value())
  claim if result is some(sum) { sum == other + @padded(size) }
  claim never panics

  (try other.checked_add(size)).checked_add(@gap_after(size))
}

test "a gap ends at the first multiple that's at or after its start" (end: ByteCount) {
  bytes = 1 << each(0..=30)
  gap = Alignment { bytes }.gap_after(end)
  expect gap < bytes and (end % bytes + gap) % bytes == 0
}
