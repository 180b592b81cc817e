// The code on a door's letter, which shows that whoever has it lives there.
import codec
import sha256

// This leaves out the characters that are mistaken for each other, such as O and 0. Ten of them
// make about 49 bits, which is far too many to guess by calling the server.
const alphabet = "23456789ABCDEFGHJKMNPQRSTVWXYZ"

// The code is only as hard to guess as `secret` is.
pub fn from_secret(secret: Str) -> Text {
  digest = sha256.sha256(secret)
  var code = ""
  for index, byte in digest[..10] {
    if index == 5 { code.add("-") }
    code.add("{Char(alphabet[Int(byte) % alphabet.size])}")
  }

  code
}

// What a code is looked up by. It's the same in any case, and with any spaces or dashes.
pub fn lookup_key(typed: Str) -> Text {
  plain = typed.bytes.upper_ascii().filter(byte => byte is 'A'..='Z' | '0'..='9')
  codec.hex(sha256.sha256(plain))
}

expect from_secret("a").size == 11 and from_secret("a") != from_secret("b")
expect lookup_key(" abcde fghjk") == lookup_key("ABCDE-FGHJK")
expect lookup_key("ABCDE-FGHJ2") != lookup_key("ABCDE-FGHJ3")
