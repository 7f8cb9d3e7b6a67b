// A game's code, such as MK7D-X2RW, is both its address and its invitation.

// This leaves out the characters that are easily mistaken for one another.
pub const alphabet = "ABCDEFGHJKMNPQRSTUVWXYZ23456789"
pub const length = 8

// Reads a code however it was typed, or from the end of a pasted link's path.
pub fn parse(typed: Str) -> Text? {
  path = typed.cut('#').0.cut('?').0.trim()
  (whole, after_slash) = (path.strip_suffix("/") else path).cut_last('/')
  letters = (after_slash else whole).trim().upper_ascii().replace("-", "").replace(" ", "")
  if letters.size != length or not letters.bytes.all(letter => alphabet.bytes.has(letter)) {
    return none
  }

  "{letters[..4]}-{letters[4..]}"
}

expect parse(each("MK7D-X2RW", " mk7d x2rw ", "https://a.example/games/MK7D-X2RW")) == "MK7D-X2RW"
expect parse(each("", "MK7D", "MK7D-X2RW9", "MK7D-X2R?", "MK7D-X2R0", "MK7éX2R")) is none
