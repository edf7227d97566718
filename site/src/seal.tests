test "a code gives back its bytes, and no shorter code gives any" (bytes: List<u8>) {
  code = seal(bytes)
  expect unseal(code) == bytes
  for size in 0..code.size { expect unseal(code.bytes[..size]) is none }
}

test "a code with any one character changed, added or dropped gives nothing" {
  code = seal("Für Aiko").bytes
  for at in 0..code.size {
    expect unseal(concat([code[..at], code[at + 1..]])) is none
    for other in List.filled_by(95, i => "{Char(u8(32 + i))}") + ["é", "友"] {
      expect unseal(concat([code[..at], other, code[at..]])) is none
      if other[0] != code[at] {
        expect unseal(concat([code[..at], other, code[at + 1..]])) is none
      }
    }
  }
}
