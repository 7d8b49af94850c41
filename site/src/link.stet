// Writes a beach as the part of an address that follows the #, and reads it back. That's the
// design's bytes, the name and a checksum, in base64.
import codec
import crc { crc32 }
import ./design { Design, read_design }
import ./shelf { Name }

const prefix = "beach="
const checksum_size = 4

pub data Shared { name: Name, design: Design }

pub fn fragment_for(shared: Shared) -> Text {
  var bytes = shared.design.to_bytes()
  bytes.extend(shared.name)
  bytes.put_be32(crc32(0, bytes))
  prefix + codec.base64_with(bytes, codec.base64_url_safe)
}

pub fn read_fragment(fragment: Str) -> Shared? {
  bytes = try codec.from_base64_exact(try fragment.strip_prefix(prefix), codec.base64_url_safe)
  design = try read_design(bytes)
  (name_start, name_end) = (design.to_bytes().size, bytes.size - checksum_size)
  if name_start > name_end { return none }
  shared = Shared { name: try Name.of(try bytes[name_start..name_end].utf8()), design }

  // Writing it out again tests the checksum.
  if fragment_for(shared) == fragment { shared } else { none }
}
