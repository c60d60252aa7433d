// Which bytes load. That a record loads as it was saved is `restart_keeps_order`, in
// remembered.stet.
part of proved

import crc

// Nothing loads without the header and a checksum of all that follows.
pub proof fn loading_checks_every_byte(saved: [u8]) {
  claim if Record.from_bytes(saved) succeeds {
    saved.starts_with("remembered\n") and saved.le32(11) == crc.crc32(0, saved[15..])
  }
}
