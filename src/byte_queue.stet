// Bytes that are added at one end and taken from the other, and can be lent in one piece.

import ./buffer

pub type ByteQueue { bytes: List<u8> = [], taken: Size = 0 }
  // It never keeps more taken bytes than pending ones. README.md's figures for memory rest on this.
  claim 2 * @taken <= @bytes.size

pub fn ByteQueue.new() -> ByteQueue { ByteQueue {} }

pub fn ByteQueue.pending(self) -> [u8] { @bytes[@taken..] }

pub fn ByteQueue.is_empty(self) -> Bool { @taken == @bytes.size }

pub fn ByteQueue.add(edit self, bytes: [u8]) {
  claim @pending() == old @pending() + bytes

  @bytes.extend(bytes)
}

pub fn ByteQueue.consume(edit self, count: Size) {
  proved require count <= @pending().size
  claim @pending() == (old @pending())[count..]

  @taken += count
  left = @bytes.size - @taken
  if not is_worth_moving(gone: @taken, left) { return }
  if left > 0 {
    move_rest(edit @bytes, edit @taken)
  } else {
    // There's nothing to move, and a small buffer is kept for the next bytes.
    buffer.empty(edit @bytes)
    @taken = 0
  }
}

// Removes the pending bytes from `start` up to `end`.
pub fn ByteQueue.remove_range(edit self, start: Size, end: Size) {
  proved require start <= end <= @pending().size
  claim @pending() == (old @pending())[..start] + (old @pending())[end..]

  @bytes.remove_range(@taken + start, @taken + end)
  left = @bytes.size - @taken

  // A small rest is moved too, since `buffer.empty` would judge the memory by that size, and keep
  // it all.
  if is_worth_moving(gone: @taken + (end - start), left) or left <= buffer.max_kept_size {
    move_rest(edit @bytes, edit @taken)
  }
}

// What's left is only moved once more than that has gone, so even a drain of one byte at a time
// takes linear time.
fn is_worth_moving(gone: Int, left: Int) -> Bool { gone > left }

// Moves the pending bytes to a buffer of their own, and frees the old one. It takes the fields,
// since the queue's claim may not hold until it returns.
fn move_rest(edit bytes: List<u8>, edit taken: Size) {
  proved require taken <= bytes.size

  bytes = copy bytes[taken..]
  taken = 0
}
