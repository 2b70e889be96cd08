// A stack allocator in one region of a fixed size, which slides each result down over others.
import ./listing { ByteCount }

pub type Stack {
  pub readonly bytes: List<u8>,
  pub readonly top: Size,  // The bytes below this are results that are still kept.
} where top <= bytes.size

// The region starts as all zeros.
pub fn Stack.new(size: ByteCount) -> Stack { Stack { bytes: List.filled(size, u8(0)), top: 0 } }

// Replaces the top `kept_size` bytes with a result. `work` gets all the results on the stack, which
// it can't change, then room for its own, and then its scratch.
pub fn Stack.combine(
  edit self,
  kept_size: Size,
  result_size: ByteCount,
  scratch_size: ByteCount,
  work: fn([u8], edit [u8], edit [u8]),
) {
  require kept_size <= @top, scratch_size <= @bytes.size - @top - result_size

  // The work is done once, on just the results' bytes, and with the room that it asked for.
  claim do_work.calls.size == 1
  claim before do_work(results, output, scratch, _) {
    results == (old @bytes)[..old @top]
      and output.size == result_size
      and scratch.size == scratch_size
  }

  // What's left where the kept results began is the result that the work wrote.
  claim last do_work returned written and @bytes[old @top - kept_size..@top] == written

  // The results that are waiting for later steps aren't disturbed.
  claim @bytes[..old @top - kept_size] == (old @bytes)[..old @top - kept_size]

  // Nothing past the scratch is written, and the region doesn't grow.
  spec limit = (old @top) + result_size + scratch_size
  claim @bytes.size == old @bytes.size and @bytes[limit..] == (old @bytes)[limit..]

  // The kept results and the scratch are freed.
  claim @top == old @top - kept_size + result_size

  offset = @top - kept_size
  built_at = @top
  scratch_at = built_at + result_size
  end = scratch_at + scratch_size
  _ = do_work(
    @bytes[..built_at],
    edit @bytes[built_at..scratch_at],
    edit @bytes[scratch_at..end],
    work,
  )
  slide_down(edit @bytes[offset..scratch_at], kept_size)
  @top = offset + result_size
}

// Returns what the work wrote. A claim can't name a callback's calls, but it can name this one's.
fn do_work(
  results: [u8],
  edit output: [u8],
  edit scratch: [u8],
  work: fn([u8], edit [u8], edit [u8]),
) -> ProofOnly<List<u8>> {
  work(results, edit output, edit scratch)
  proof_only(output)
}

// Moves all but the first `distance` bytes to the front.
fn slide_down(edit bytes: [u8], distance: Size) {
  require distance <= bytes.size

  // They arrive unchanged, even where their old place overlaps their new one.
  claim bytes[..bytes.size - distance] == (old bytes)[distance..]

  if distance > 0 { bytes.copy_items(distance, 0, bytes.size - distance) }
}

// Returns the offset just past the highest byte that isn't zero. If the work never writes a zero,
// that's the most of the region that has ever been in use.
pub fn Stack.high_water(self) -> Size {
  claim result <= @bytes.size and (result == 0 or @bytes[result - 1] != 0)
  claim every at in result..@bytes.size { @bytes[at] == 0 }

  highest = @bytes.find_last_where(byte => byte != 0) else return 0
  highest + 1
}
