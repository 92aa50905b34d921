// What follows the `#` in a link: a checksum, a name and a design, and nothing else.
import codec
import crc
import ./design { Design, Name, design_size }

const prefix = "floor="
const checksum_size = 4

pub data Shared { design: Design, name: Name }

// The design goes last, so that a link ends in a letter, which no chat takes for punctuation.
pub fn Shared.fragment(self) -> Text {
  contents = concat([@name, @design.to_bytes()])
  var bytes = List<u8>()
  bytes.put_be32(crc.crc32(0, contents))
  bytes.extend(contents)
  prefix + codec.base64_url(bytes)
}

pub fn Shared.read(fragment: Str) -> Shared? {
  bytes = try codec.from_base64_exact(try fragment.strip_prefix(prefix), codec.base64_url_safe)
  if bytes.size < checksum_size + design_size { return none }
  contents = bytes[checksum_size..]
  if bytes.be32(0) != crc.crc32(0, contents) { return none }
  name_size = contents.size - design_size
  Shared {
    design: try Design.from_bytes(contents[name_size..]),
    name: try Name.of(Text(try contents[..name_size].utf8())),
  }
}

pub proof fn a_link_gives_back_what_was_shared(shared: Shared) {
  claim Shared.read(shared.fragment()) == shared
}
