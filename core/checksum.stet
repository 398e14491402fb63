// Puts a checksum on saved bytes. A changed rate, id or time can look as valid as the real one, so
// no rule about the contents could catch it.

import crc

// A save is "TA", the CRC-32 of its contents, and then the contents.
pub const header_size = 6

pub spec fn is_intact(saved: [u8]) -> Bool {
  saved.size >= 6
    and saved[0] == 'T'
    and saved[1] == 'A'
    and saved.le32(2) == crc.crc32_of(0, saved[6..])
}

// These bytes are an intact save, apart from one.
pub spec fn has_one_wrong_byte(saved: [u8]) -> Bool {
  any at in 0..saved.size {
    any right: u8 {
      right != saved[at] and is_intact(saved.with_item_at(at, right))
    }
  }
}

pub fn wrap(contents: [u8]) -> List<u8> {
  claim is_intact(result) and result[6..] == contents

  var saved: List<u8> = ['T', 'A']
  saved.put_le32(crc.crc32(0, contents))
  saved.extend(contents)
  saved
}

// Returns a save's contents, or none if it's damaged.
pub fn unwrap(saved: [u8]) -> [u8]? {
  claim if is_intact(saved) { result == saved[6..] } else { result is none }
  claim if has_one_wrong_byte(saved) { result is none }

  prove every at in 0..saved.size {
    every right: u8 {
      if right != saved[at] and is_intact(saved.with_item_at(at, right)) { not is_intact(saved) }
    }
  } by {
    one_wrong_byte_shows(saved, at, right)
  }

  match saved {
    ['T', 'A', _, _, _, _, ..] if saved.le32(2) == crc.crc32(0, saved[header_size..]) =>
      saved[header_size..]
    else => none
  }
}

proof fn one_wrong_byte_shows(saved: [u8], at: Int, right: u8) {
  require 0 <= at < saved.size
  claim if right != saved[at] and is_intact(saved) { not is_intact(saved.with_item_at(at, right)) }

  if at >= 6 { crc.crc32_shows_change(0, saved[6..], at - 6, right) }
}
