// How typed names, places and headings are tidied, and which ways of typing one count as the same.
// Those have the same key.
import unicode

// A soft hyphen, the zero-width space and joiners, a word joiner or a byte-order mark.
pub fn is_invisible(character: Char) -> Bool {
  character is '\u{ad}' | '\u{200b}'..='\u{200d}' | '\u{2060}' | '\u{feff}'
}

fn visible(typed: Str) -> Text {
  var text = ""
  for character in typed.chars {
    if not is_invisible(character) { text.push_char(character) }
  }

  text
}

// A name as it's printed and saved, with one ordinary space between its words.
pub fn single_spaced(name: Str) -> Text { unicode.words(name).join(" ") }

// What can be seen of a name.
pub fn plain_name(name: Str) -> Text { single_spaced(visible(name)) }

// Names are printed as they are, so they mustn't be blank or able to move a terminal's cursor.
pub fn is_printable(name: Str) -> Bool {
  not plain_name(name).is_empty() and not name.char_list().any(c => c.is_unsafe_to_print())
}

pub fn name_key(name: Str) -> Text { unicode.name_key(plain_name(name)) }

pub fn place_key(place: Str) -> Text { unicode.name_key(visible(place)) }

pub fn heading_key(heading: Str) -> Text { unicode.trim(visible(heading)).lower_ascii() }
