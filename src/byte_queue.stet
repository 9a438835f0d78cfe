// Bytes that are added at one end and taken from the other, and can be lent in one piece.

import ./buffer

pub type ByteQueue { bytes: List<u8> = [], taken: Size = 0 }
  // It never keeps more taken bytes than pending ones. README.md's figures for memory rest on this.
  claim 2 * @taken <= @bytes.size

pub fn ByteQueue.new() -> ByteQueue { ByteQueue {} }

pub fn ByteQueue.pending(self) -> [u8] { @bytes[@taken..] }

pub fn ByteQueue.is_empty(self) -> Bool { @taken == @bytes.size }

pub fn ByteQueue.add(edit self, bytes: [u8]) {
  claim @pending() == old @pending() + bytes

  @bytes.extend(bytes)
}

pub fn ByteQueue.consume(edit self, count: Size) {
  proved require count <= @pending().size
  claim @pending() == (old @pending())[count..]

  // What's left is only moved once more than that has been taken, so even a drain of one byte at a
  // time takes linear time.
  @taken += count
  left = @bytes.size - @taken
  if @taken <= left { return }
  if left == 0 { buffer.empty(edit @bytes) } else { @bytes = copy @bytes[@taken..] }
  @taken = 0
}

// Removes the pending bytes from `start` up to `end`.
pub fn ByteQueue.remove_range(edit self, start: Size, end: Size) {
  proved require start <= end <= @pending().size
  claim @pending() == (old @pending())[..start] + (old @pending())[end..]

  // As in `consume`, what's left is moved once more than that has gone. So is a small rest, since
  // `buffer.empty` would judge the memory by that size, and keep it all.
  @bytes.remove_range(@taken + start, @taken + end)
  left = @bytes.size - @taken
  if @taken + (end - start) <= left and left > buffer.max_kept_size { return }
  @bytes = copy @bytes[@taken..]
  @taken = 0
}
