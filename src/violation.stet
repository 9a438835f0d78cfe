// The ways in which a peer can break RFC 6455, each with the close code that tells it so.
pub table Violation  | close_code: u16 {
  unmasked           | 1002
  reserved_bits      | 1002
  unknown_opcode     | 1002
  bad_length         | 1002
  fragmented_control | 1002
  long_control       | 1002
  stray_continuation | 1002
  unfinished_message | 1002
  bad_close_code     | 1002
  invalid_utf8       | 1007
  too_big            | 1009
}
