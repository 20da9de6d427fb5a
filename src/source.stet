// Cuts the editor's files into sections: a heading at the margin, and the indented lines below it.
import unicode

// Something that the editor has to mend. The message begins with its file and line.
pub data Mistake { message: Text }

pub data Line { file: Text, number: Int, text: Text }

pub fn Line.place(self) -> Text { "{@file}:{@number}" }

pub fn Line.mistake(self, problem: Str) -> Mistake { Mistake { message: "{@place()}: {problem}" } }

// The line's first word, and all that follows it.
pub fn Line.keyword_and_rest(self) -> (Str, Str) {
  (keyword, rest) = @text.trim().cut(' ')
  (keyword, (rest else "").trim())
}

pub data Section { head: Line, body: List<Line> = [] }

// What follows the heading's keyword.
pub fn Section.name(self) -> Text { tidy_name(@head.keyword_and_rest().1) }

// A name has one space between its words, however it was lined up.
pub fn tidy_name(text: Str) -> Text { text.words().list().join(" ") }

pub fn sections(file: Str, contents: [u8]) -> List<Section> {
  var found = List<Section>()
  for index, bytes in (contents.strip_prefix("\u{feff}") else contents).split('\n').list() {
    // "ü" can be typed as one character or as two, and has to be the same name either way.
    line = Line { file, number: index + 1, text: unicode.nfc(bytes.utf8_lossy().trim_end()) }
    if line.text.is_empty() { continue }
    if line.text.trim_start().starts_with("#") {
      check_comment(line)
      continue
    }

    if bytes.utf8() is none { fail line.mistake("this line isn't UTF-8") }
    if line.text.chars.any(char => char == '\t' or char.is_unsafe_to_print()) {
      fail line.mistake("columns matter, so a line can't hold a tab or a control character")
    }

    if line.text.starts_with(" ") {
      if found.is_empty() {
        fail line.mistake("an indented line needs a heading above it")
      }

      found[found.size - 1].body.push(line)
    } else {
      found.push(Section { head: line })
    }
  }

  found
}

// Only a line feed ends a line here, but an editor may show a new one after any of these.
const other_line_endings: List<Char> = ['\r', '\u{b}', '\u{c}', '\u{85}', '\u{2028}', '\u{2029}']

// Fails if the comment would hide what looks like the next line.
fn check_comment(line: Line) {
  for ending in other_line_endings {
    (_, after) = line.text.trim_start().cut_text("{ending}")
    if after is some(rest) and not rest.is_blank() {
      code = Int(ending).hex(4).upper_ascii()
      fail line.mistake("more text follows U+{code} in this comment, so end it with a line feed")
    }
  }
}
