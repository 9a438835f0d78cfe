// A buffer that held no more than this keeps its memory for the next use.
pub const max_kept_size = 4096

// Empties a buffer. A daemon has many idle connections, so each mustn't go on holding the memory
// for the most that it ever needed.
pub fn empty(edit bytes: List<u8>) {
  if bytes.size > max_kept_size { bytes = [] } else { bytes.clear() }
}
