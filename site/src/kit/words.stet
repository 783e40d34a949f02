// Her words as a reader sees them, without the characters that print nothing.
import unicode

pub fn read_alike(a: Str, b: Str) -> Bool { as_read(a) == as_read(b) }

pub fn is_blank(text: Str) -> Bool {
  unicode.trim(text).is_empty() or unicode.trim(as_printed(text)).is_empty()
}

// A page shows any run of spaces as one.
fn as_read(name: Str) -> Text { unicode.words(unicode.name_key(as_printed(name))).join(" ") }

fn as_printed(text: Str) -> Text {
  var printed = ""
  for letter in text.chars {
    // An empty cell of braille is a space by another name.
    if letter.is_space() or letter == '\u{2800}' {
      printed.push(' ')
    } else if not prints_nothing(letter) {
      printed.push_char(letter)
    }
  }

  printed
}

// The last few mark where a note or a picture was, in the text that this was pasted from.
fn prints_nothing(letter: Char) -> Bool {
  unicode.is_default_ignorable(letter)
    or unicode.category(letter) == :control
    or letter is '\u{fff9}'..='\u{fffc}'
}
