// Writes a beach as the part of an address that follows the #, and reads it back. That's the
// challenge's bytes, the name and a checksum, in base64.
import codec
import crc { crc32 }
import ./challenge { Challenge, byte_count, opens_with, read_challenge }
import ./shelf { Name }

const prefix = "beach="
const checksum_size = 4

pub data Shared { name: Name, challenge: Challenge }

pub fn fragment_for(shared: Shared) -> Text {
  prefix + codec.base64_with(bytes_for(shared), codec.base64_url_safe)
}

fn bytes_for(shared: Shared) -> List<u8> {
  spec name_start = byte_count(shared.challenge)
  claim result.size == name_start + shared.name.size + checksum_size
  claim opens_with(result, shared.challenge)
  claim result[name_start..result.size - checksum_size] == shared.name.bytes

  var bytes = shared.challenge.to_bytes()
  bytes.extend(shared.name)
  bytes.put_be32(crc32(0, bytes))
  bytes
}

pub fn read_fragment(fragment: Str) -> Shared? {
  // Nothing is read but a link just as it would be made.
  claim if result is some(shared) { fragment_for(shared) == fragment }

  bytes = try codec.from_base64_exact(try fragment.strip_prefix(prefix), codec.base64_url_safe)
  challenge = try read_challenge(bytes)
  (name_start, name_end) = (challenge.to_bytes().size, bytes.size - checksum_size)
  if name_start > name_end { return none }
  shared = Shared { name: try Name.of(try bytes[name_start..name_end].utf8()), challenge }

  // Writing it out again tests the checksum.
  if fragment_for(shared) == fragment { shared } else { none }
}

// A link gives back the very beach that it was made from, with its name, its spare moves and its
// order of pieces.
pub proof fn link_gives_back(shared: Shared) {
  claim read_fragment(fragment_for(shared)) == shared

  bytes = bytes_for(shared)
  encoded = codec.base64_with(bytes, codec.base64_url_safe)
  prove fragment_for(shared).strip_prefix(prefix) == some(encoded)
  prove codec.from_base64_exact(encoded, codec.base64_url_safe) == some(bytes)
  prove read_challenge(bytes) == shared.challenge
}
