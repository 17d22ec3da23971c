test "an envelope gives back its contents, as its own kind only" (kind: Kind, contents: List<u8>) {
  wrapped = wrap(kind, contents)
  expect unwrap(kind, wrapped) is some(found) and found == contents
  expect Kind.all.all(other => other == kind or unwrap(other, wrapped) is none)
}

test "an envelope that's cut short or extended is refused" (contents: List<u8>, extra: u8) {
  wrapped = wrap(:save, contents)
  for size in 0..wrapped.size { expect unwrap(:save, wrapped[..size]) is none }
  expect unwrap(:save, wrapped + [extra]) is none
  expect unwrap(:save, wrapped + wrapped) is none
}

test "an envelope with any one byte changed is refused" {
  wrapped = wrap(:save, each("", "some contents"))
  for index in 0..wrapped.size {
    for flipped in 1..256 {
      var changed = copy wrapped
      changed[index] ^= u8(flipped)
      expect unwrap(:save, changed) is none
    }
  }
}
