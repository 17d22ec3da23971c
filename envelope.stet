// Wraps bytes that will be stored, so that accidental damage to them is noticed. An envelope has:
//
//   4 bytes   a label, which says what's inside and in which format
//   8 bytes   the size of the contents
//             the contents
//   8 bytes   the CRC-64 of all that comes before
//
// Numbers are little-endian. Anyone can work out a CRC, so this doesn't stop a forgery.

part proofs/envelope

import crc

// Stored bytes have these labels, so they can never change. A new format needs a new one.
pub table Kind | label: u32 {
  save         | 0x3153_5751  // "QWS1"
  receipt      | 0x3152_5751  // "QWR1"
}

const header_size = 12
const checksum_size = 8

pub fn wrap(kind: Kind, contents: [u8]) -> List<u8> {
  claim is_intact(kind, result) and contents_of(result) == contents

  var wrapped = List<u8>()
  wrapped.reserve(header_size + contents.size + checksum_size)
  wrapped.put_le32(kind.label)
  wrapped.put_le64(u64(contents.size))
  wrapped.extend(contents)
  wrapped.put_le64(crc.crc64(0, wrapped))
  wrapped
}

// Returns the contents, or none if these bytes aren't a whole, unchanged envelope of this kind.
pub fn unwrap(kind: Kind, wrapped: [u8]) -> [u8]? {
  claim (result is not none) == is_intact(kind, wrapped)
  claim if result is some(contents) { contents == contents_of(wrapped) }

  end = wrapped.size - checksum_size
  if end < header_size { return none }

  is_whole = wrapped.le32(0) == kind.label
    and wrapped.le64(4) == u64(end - header_size)
    and wrapped.le64(end) == crc.crc64(0, wrapped[..end])
  if is_whole { wrapped[header_size..end] } else { none }
}

// The claims are written in these terms.

pub spec fn is_intact(kind: Kind, wrapped: [u8]) -> Bool {
  end = wrapped.size - checksum_size
  end >= header_size
    and wrapped.load_le32(0) == kind.label
    and wrapped.load_le64(4) == end - header_size
    and wrapped.load_le64(end) == crc.crc64_of(0, wrapped[..end])
}

pub spec fn contents_of(wrapped: [u8]) -> [u8] {
  if wrapped.size < header_size + checksum_size {
    []
  } else {
    wrapped[header_size..wrapped.size - checksum_size]
  }
}
