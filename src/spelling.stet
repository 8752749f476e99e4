// Which ways of typing a name, a place or a heading count as the same. Those have the same key.
import unicode

// A soft hyphen, the zero-width space and joiners, a word joiner or a byte-order mark.
pub fn is_invisible(character: Char) -> Bool {
  character is '\u{ad}' | '\u{200b}'..='\u{200d}' | '\u{2060}' | '\u{feff}'
}

fn visible(typed: Str) -> Text {
  var text = ""
  for character in typed.chars {
    if not is_invisible(character) { text.push_char(character) }
  }

  text
}

// What can be seen of a name, with one space between its words.
pub fn plain_name(name: Str) -> Text { unicode.words(visible(name)).join(" ") }

pub fn name_key(name: Str) -> Text { unicode.name_key(plain_name(name)) }

pub fn place_key(place: Str) -> Text { unicode.name_key(visible(place)) }

pub fn heading_key(heading: Str) -> Text { unicode.trim(visible(heading)).lower_ascii() }
