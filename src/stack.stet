// A stack allocator in one region of a fixed size, which slides each result down over others.
import ./alignment { Alignment }
import ./listing { ByteCount }

pub type Stack {
  pub readonly bytes: List<u8>,
  pub readonly top: Size,  // Below this are the results that are still kept, and their gaps.
  pub readonly alignment: Alignment,
} where top <= bytes.size

// The region starts as all zeros.
pub fn Stack.new(size: ByteCount, alignment: Alignment) -> Stack {
  Stack { bytes: List.filled(size, u8(0)), top: 0, alignment }
}

// Where `size` bytes go, if what's beneath them ends at `end`. No gap is left for a size of 0,
// since the region may end before that gap would.
fn start_after(end: ByteCount, size: ByteCount, alignment: Alignment) -> ByteCount {
  if size == 0 { end } else { end + alignment.gap_after(end) }
}

// Replaces the top `kept_size` bytes with a result. `work` gets all the results on the stack, which
// it can't change, then room for its own, and then its scratch.
pub fn Stack.combine(
  edit self,
  kept_size: Size,
  result_size: ByteCount,
  scratch_size: ByteCount,
  work: fn([u8], edit [u8], edit [u8]),
) {
  require kept_size <= @top

  // Unless it's empty, each of these is at the first multiple after what lies beneath it.
  spec alignment = old @alignment
  spec old_top = old @top
  spec base = old_top - kept_size
  spec output_at = if result_size == 0 { old_top } else { alignment.padded(old_top) }
  spec output_end = output_at + result_size
  spec spare_at = if scratch_size == 0 { output_end } else { alignment.padded(output_end) }
  spec slid_to = if result_size == 0 { base } else { alignment.padded(base) }

  // The work is done once, on just the results' bytes, and with the room that it asked for.
  claim do_work.calls.size == 1
  claim before do_work(results, output, scratch, _) {
    results == (old @bytes)[..old_top]
      and output == (old @bytes)[output_at..output_end]
      and scratch == (old @bytes)[spare_at..spare_at + scratch_size]
  }

  // What's left where the kept results began is the result that the work wrote.
  claim last do_work returned written and @bytes[slid_to..@top] == written

  // The results that are waiting for later steps aren't disturbed.
  claim @bytes[..base] == (old @bytes)[..base]

  // Nor is any gap, or anything past the scratch, and the region doesn't grow.
  claim @bytes.size == old @bytes.size and every at, byte in @bytes {
    byte == (old @bytes)[at]
      or slid_to <= at < @top
      or output_at <= at < output_end
      or spare_at <= at < spare_at + scratch_size
  }

  // The kept results and the scratch are freed.
  claim @top == slid_to + result_size and @alignment == alignment

  offset = start_after(@top - kept_size, result_size, @alignment)
  result_at = start_after(@top, result_size, @alignment)
  result_end = result_at + result_size
  scratch_at = start_after(result_end, scratch_size, @alignment)
  _ = do_work(
    @bytes[..result_at][..@top],
    edit @bytes[result_at..scratch_at][..result_size],
    edit @bytes[scratch_at..scratch_at + scratch_size],
    work,
  )
  slide_down(edit @bytes[offset..result_end], result_at - offset)
  @top = offset + result_size
}

// Returns what the work wrote. A claim can't name a callback's calls, but it can name this one's.
fn do_work(
  results: [u8],
  edit output: [u8],
  edit scratch: [u8],
  work: fn([u8], edit [u8], edit [u8]),
) -> ProofOnly<List<u8>> {
  work(results, edit output, edit scratch)
  proof_only(output)
}

// Moves all but the first `distance` bytes to the front.
fn slide_down(edit bytes: [u8], distance: Size) {
  require distance <= bytes.size

  // They arrive unchanged, even where their old place overlaps their new one.
  claim bytes[..bytes.size - distance] == (old bytes)[distance..]

  if distance > 0 { bytes.copy_items(distance, 0, bytes.size - distance) }
}

// Returns the offset just past the highest byte that isn't zero. If the work never writes a zero,
// that's the most of the region that has ever been in use.
pub fn Stack.high_water(self) -> Size {
  claim result <= @bytes.size and (result == 0 or @bytes[result - 1] != 0)
  claim every at in result..@bytes.size { @bytes[at] == 0 }

  highest = @bytes.find_last_where(byte => byte != 0) else return 0
  highest + 1
}
