// What dumps and symbol files have in common: four bytes that name the kind of file, then the
// contents, and then the CRC-32 of all that.
import crc

pub table Kind | magic: Str | noun: Str {
  dump         | "CDMP"     | "crash dump"
  symbols      | "CSYM"     | "symbol file"
}

pub type Unreadable = wrong_kind(Kind) | bad_checksum(Kind) | bad_contents(Kind)

pub Unreadable is Shown {
  fn text(self) -> Text {
    match self {
      :wrong_kind(kind) => "this isn't a {kind.noun}"
      :bad_checksum(kind) => "this {kind.noun} is damaged or cut short"
      :bad_contents(kind) => "this {kind.noun} has contents that aren't valid"
    }
  }
}

pub const magic_size = 4
const checksum_size = 4

pub fn wrap(kind: Kind, contents: [u8]) -> List<u8> {
  var file = concat([kind.magic, contents])
  file.put_le32(crc.crc32(0, file))
  file
}

// This needs only the file's first `magic_size` bytes.
pub fn check_kind(kind: Kind, start: [u8]) {
  if not start.starts_with(kind.magic) { fail Unreadable.wrong_kind(kind) }
}

pub fn unwrap(kind: Kind, file: [u8]) -> [u8] {
  check_kind(kind, file)

  end = file.size - checksum_size
  if end < magic_size or file.le32(end) != crc.crc32(0, file[..end]) {
    fail Unreadable.bad_checksum(kind)
  }

  file[magic_size..end]
}

test "the contents come back" (kind: Kind, contents: List<u8>) {
  expect unwrap(kind, wrap(kind, contents)) == contents
}

test "a file of the other kind is refused" {
  expect unwrap(:dump, wrap(:symbols, "abc")) fails Unreadable.wrong_kind(:dump)
}

test "a file that's changed or cut short is refused" {
  var file = wrap(:dump, "some contents")
  at = each(0..file.size)
  if each(true, false) { file[at] ^= 0x10 } else { file.truncate(at) }
  expect unwrap(:dump, file) fails _
}
