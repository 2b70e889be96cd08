// A stack allocator in one region of a fixed size, which slides each result down over its inputs.
import ./tree { ByteCount }

pub type Stack {
  pub readonly bytes: List<u8>,
  pub readonly top: Size,  // The bytes below this are results that haven't been consumed.
} where top <= bytes.size

// The region starts as all zeros.
pub fn Stack.new(size: ByteCount) -> Stack { Stack { bytes: List.filled(size, u8(0)), top: 0 } }

// Replaces the top `inputs_size` bytes with a result. `work` gets the inputs, which it can't
// change, then room for the result, and then its scratch.
pub fn Stack.combine(
  edit self,
  inputs_size: Size,
  result_size: ByteCount,
  scratch_size: ByteCount,
  work: fn([u8], edit [u8], edit [u8]),
) {
  require inputs_size <= @top, scratch_size <= @bytes.size - @top - result_size

  offset = @top - inputs_size
  built_at = @top
  scratch_at = built_at + result_size
  end = scratch_at + scratch_size
  work(@bytes[offset..built_at], edit @bytes[built_at..scratch_at], edit @bytes[scratch_at..end])

  // A result that's larger than its inputs overlaps its new place, which `copy_items` allows.
  if inputs_size > 0 { @bytes.copy_items(built_at, offset, result_size) }
  @top = offset + result_size
}

// Returns the offset just past the highest byte that isn't zero. If the work never writes a zero,
// that's the most of the region that has ever been in use.
pub fn Stack.high_water(self) -> Size {
  highest = @bytes.find_last_where(byte => byte != 0) else return 0
  highest + 1
}
