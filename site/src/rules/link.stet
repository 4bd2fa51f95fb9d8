// Writes a design as the code that ends a link, and reads it back.
import codec
import crc
import json

import ./design { Design }

// A checksum comes first, so that a link that's been damaged isn't taken for another depot.
pub fn code_of(design: Design) -> Text {
  text = json.encode(design)
  var bytes = List<u8>()
  bytes.put_be32(crc.crc32(0, text))
  bytes.extend(text)
  codec.base64_url(bytes)
}

// Returns none for a code that's cut short or can't be read. The design may still fail the check.
pub fn design_in(code: Str) -> Design? {
  bytes = try codec.from_base64_exact(code, codec.base64_url_safe)
  if try bytes.be32(0) != crc.crc32(0, bytes[4..]) { return none }
  json.try_decode<Design>(try bytes[4..].utf8())
}

// A link gives exactly the depot that was shared, with its name.
pub proof fn reads_back(design: Design) { claim design_in(code_of(design)) == design }
