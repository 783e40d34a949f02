// Her words as a reader sees them, without the characters that print nothing. The page once counted
// those too, so an older save may have names that the board would now refuse.
import unicode

pub fn read_alike(a: Str, b: Str) -> Bool { key_of(as_printed(a)) == key_of(as_printed(b)) }

pub fn alike_in_older_saves(a: Str, b: Str) -> Bool { key_of(a) == key_of(b) }

// The first test changes no answer. It lets the prover see that a name which the board takes isn't
// blank to a Folio either.
pub fn is_blank(text: Str) -> Bool {
  is_blank_in_older_saves(text) or unicode.trim(as_printed(text)).is_empty()
}

pub fn is_blank_in_older_saves(text: Str) -> Bool { unicode.trim(text).is_empty() }

// A page shows any run of spaces as one.
fn key_of(name: Str) -> Text { unicode.words(unicode.name_key(name)).join(" ") }

fn as_printed(text: Str) -> Text {
  var printed = ""
  for letter in text.chars {
    // An empty cell of braille is a space by another name.
    if letter.is_space() or letter == '\u{2800}' {
      printed.push(' ')
    } else if not prints_nothing(letter) {
      printed.push_char(letter)
    }
  }

  printed
}

// The last few mark where a note or a picture was, in the text that this was pasted from.
fn prints_nothing(letter: Char) -> Bool {
  unicode.is_default_ignorable(letter)
    or unicode.category(letter) == :control
    or letter is '\u{fff9}'..='\u{fffc}'
}
