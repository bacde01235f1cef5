// Tidies a line that somebody typed, whether at the prompt or in the book.
import unicode

// Each caller words these in its own way.
pub type Flaw = not_utf8 | control_characters

// Leaves one space between words, and none around them. A line break counts as a space too.
pub fn tidy(line: [u8]) -> Text fails Flaw {
  text = line.utf8() else fail Flaw.not_utf8
  tidied = unicode.words(text).join(" ")
  if tidied.char_list().any(c => c.is_unsafe_to_print()) { fail Flaw.control_characters }
  tidied
}

expect tidy(" Ada\u{c}1-0\t Ben\u{2028}") == "Ada 1-0 Ben"
expect tidy("A\u{1b}[2J") fails :control_characters
expect tidy([0xff]) fails :not_utf8
