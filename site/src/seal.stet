// Writes bytes as a code that can go in an address, and that shows if it has been damaged. A code
// is the bytes in base64, a dot, and a checksum of what's before the dot.
import codec
import crc

pub fn seal(bytes: [u8]) -> Text {
  claim unseal(result) == some(bytes)

  body = codec.base64_url(bytes)
  "{body}.{checksum(body)}"
}

pub fn unseal(code: [u8]) -> List<u8>? {
  (body, check) = code.cut('.')
  if try check != checksum(body).bytes { return none }
  codec.from_base64_exact(body, codec.base64_url_safe)
}

// A code that can be read can't be once it has lost any of its end.
pub proof fn shows_a_cut(code: [u8], size: Size) {
  require unseal(code) is not none and size < code.size
  claim unseal(code[..size]) is none
}

// Nor can it once any one of its bytes has been changed.
pub proof fn shows_a_change(code: [u8], changed: [u8], at: Size, byte: u8) {
  require unseal(code) is not none and at < code.size and byte != code[at]
  require changed == code.with_item_at(at, byte)
  claim unseal(changed) is none

  body = code.cut('.').0
  if at < body.size { proof crc.crc32_shows_change(0, body, at, byte) }
}

fn checksum(body: [u8]) -> Text { codec.hex(crc.crc32(0, body).be_bytes()) }
