// Invitation codes, such as KMB-TDR-WHC. They have no vowels, so they never spell anything.

const alphabet = "BCDFGHJKMNPRSTWZ"
const code_size = 9

// Makes a code from the end of one of the store's ids, which is the part that can't be guessed.
pub fn from_id(id: Str) -> Text {
  var code = ""
  for digit in id.bytes[id.size - code_size..] {
    code.push(alphabet[digit.to_digit(16) else panic("an id is in hex")])
  }

  tidy(code)
}

// A code may be typed in either case, with or without its hyphens.
pub fn tidy(typed: Str) -> Text {
  kept = typed.upper_ascii().bytes.filter(letter => letter is 'A'..='Z' | '0'..='9')
  kept.chunks(3).map(group => group.utf8_lossy()).join("-")
}

expect from_id("fffff012345678") == "BCD-FGH-JKM"
expect tidy(each("bcdfghjkm", " BCD fgh-JKM ")) == "BCD-FGH-JKM"
