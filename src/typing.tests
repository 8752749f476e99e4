// Adds the stray characters that pasted text can have.
import random

// Unicode's spaces, but for the two that end a row.
pub const spaces = " \t\u{b}\u{c}\u{85}\u{a0}\u{1680}\u{2000}\u{2001}\u{2002}\u{2003}\u{2004}"
  + "\u{2005}\u{2006}\u{2007}\u{2008}\u{2009}\u{200a}\u{2028}\u{2029}\u{202f}\u{205f}\u{3000}"

pub const invisibles = "\u{ad}\u{200b}\u{200c}\u{200d}\u{2060}\u{feff}"

// Usually nothing, and otherwise one or more of these characters.
pub fn strays(characters: Str, edit rng: random.Rng) -> Text {
  choices = characters.char_list()
  var text = ""
  while rng.below(3) == 0 { text.push_char(choices[rng.below(choices.size)]) }
  text
}

// Text that looks the same, with invisible characters anywhere in it.
pub fn with_invisibles(plain: Str, edit rng: random.Rng) -> Text {
  var text = strays(invisibles, edit rng)
  for character in plain.chars { text.add("{character}{strays(invisibles, edit rng)}") }
  text
}
