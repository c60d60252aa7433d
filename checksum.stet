// Wraps saved bytes so that damage is noticed. Without that, one wrong bit in the name of an absent
// input would leave a record that reads well, and skips a task that should run.
import crc

const header = "remembered\n"

// The layout is the header, the body's CRC-32 in four bytes, and the body.
pub fn wrap(body: [u8]) -> List<u8> {
  var wrapped = copy header.bytes
  wrapped.put_le32(crc.crc32(0, body))
  wrapped.extend(body)
  wrapped
}

pub fn unwrap(wrapped: [u8]) -> [u8]? {
  rest = try wrapped.strip_prefix(header)
  sum = try rest.le32(0)
  body = rest[4..]
  if crc.crc32(0, body) == sum { body } else { none }
}
