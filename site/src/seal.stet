// Writes bytes as a code that can go in an address, and that shows if it has been damaged. A code
// is the bytes in base64, a dot, and a checksum of what's before the dot.
import codec
import crc

pub fn seal(bytes: [u8]) -> Text {
  body = codec.base64_url(bytes)
  "{body}.{checksum(body)}"
}

pub fn unseal(code: [u8]) -> List<u8>? {
  (body, check) = code.cut('.')
  if try check != checksum(body).bytes { return none }
  codec.from_base64_exact(body, codec.base64_url_safe)
}

fn checksum(body: [u8]) -> Text { codec.hex(crc.crc32(0, body).be_bytes()) }
