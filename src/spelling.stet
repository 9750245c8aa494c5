// When two jobs' names, or two cuttings' notes, count as the same.
import unicode

// Two have the same key if they differ only in capitals, spaces or characters that don't show.
// Those go first, since one may stand between a letter and its accent.
pub fn key(name: Str) -> Text {
  var shown = ""
  for char in name.chars {
    if not is_unseen(char) { shown.push_char(char) }
  }

  unicode.name_key(shown)
}

pub fn is_blank(name: Str) -> Bool { key(name).is_empty() }

fn is_unseen(char: Char) -> Bool {
  char.is_space()
    or unicode.is_default_ignorable(char)
    or unicode.category(char) is :control | :format
    // Unicode calls these symbols, but a blank in braille, an object's place and a null notehead
    // are drawn as nothing.
    or char is '\u{2800}' | '\u{fffc}' | '\u{1d159}'
}
