import random

test "a link is read as the code that ends its path" (seed: u32, rest: Text) {
  var rng = random.new(seed), letters = ""
  for _ in 0..length { letters.push(alphabet[rng.below(alphabet.size)]) }
  code: Text = "{letters[..4]}-{letters[4..]}"
  (slash, mark) = (each("", "/"), each("?", "#"))
  expect parse(" https://a.example/games/{code}{slash} ") == code
  expect parse("https://a.example/games/{code}{slash}{mark}{rest}") == code
  expect parse("https://a.example/games{slash}{mark}{rest}/{code}") is none
}
