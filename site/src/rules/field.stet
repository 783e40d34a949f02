// The fields that she writes in, and how much of what's typed or pasted each can take.
import unicode
import ../kit/drawing { longest_text }
import ./tale { longest_name, longest_title }

pub table Field | most_letters: Int | has_lines: Bool | noun: Str = name {
  legend        | 2000              | true
  name          | longest_name      | false
  title         | longest_title     | false
  seed          | 40                | false
  latin         | longest_text      | false           | "Latin name"
  part          | longest_text      | false           | "key point’s name"
}

// What a browser would put in the field, if it had no limit.
pub fn Field.as_entered(self, typed: Str) -> Text {
  text = typed.replace("\r\n", "\n")
  if @has_lines { text } else { unicode.split_suffix_where(text, letter => letter == '\n').0 }
}

// The part of `entered` that fits beside the text that's `staying`, which is never cut.
pub fn Field.part_taken(self, staying: Str, entered: Str) -> Str {
  spec wanted = staying.char_count() + entered.char_count()
  claim entered.starts_with(result)
  claim (result == entered) == (wanted <= @most_letters or entered.is_empty())
  claim result == entered
    or staying.char_count() + result.char_count() == max(@most_letters, staying.char_count())

  entered.first_chars(@most_letters - staying.char_count())
}

expect Field.legend.as_entered("a\r\n\r\nb\r\n") == "a\n\nb\n"
expect Field.name.as_entered("Old Mother\r\n") == "Old Mother"
