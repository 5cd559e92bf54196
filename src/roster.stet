// The class list: one student's name on each line.
import unicode
import ./works

pub data Student { name: Text, folder: Text }

pub type Problem = empty | repeated(line_number: Int)

pub Problem is Shown {
  fn text(self) -> Text {
    match self {
      :empty => "the roster has no names"
      :repeated(line_number) => "line {line_number} of the roster repeats an earlier name"
    }
  }
}

// Ignores case as most languages do, which leaves ı and İ as letters of their own. Saved aliases
// are made from both this and `key`, so neither may change.
pub fn caseless(name: Str) -> Text { unicode.name_key(unicode.trim_where(name, is_padding)) }

// Two names are one student's if they have the same key, in one roster or from draw to draw.
// Turkish pairs I with ı, and İ with i, so all four are one letter.
pub fn key(name: Str) -> Text {
  var letters = "", is_on_i = false
  for char in unicode.nfd(caseless(name)).replace("ı", "i").chars {
    if is_on_i and char == dot_above { continue }
    if unicode.category(char) != :nonspacing_mark { is_on_i = char == 'i' }
    letters.push_char(char)
  }

  unicode.nfc(letters)
}

const dot_above = '\u{307}'

fn is_padding(char: Char) -> Bool { char.is_space() or unicode.is_default_ignorable(char) }

const braille_blank = '\u{2800}'

fn is_visible(char: Char) -> Bool {
  not is_padding(char) and unicode.category(char) != :control and char != braille_blank
}

// These are the non-joiner, the joiner and the variation selectors.
fn shapes_letter(char: Char) -> Bool {
  char is '\u{200c}' | '\u{200d}'
    or char is '\u{180b}'..='\u{180d}' | '\u{180f}'
    or char is '\u{fe00}'..='\u{fe0f}' | '\u{e0100}'..='\u{e01ef}'
}

// Returns none if the line looks blank.
fn name_on(line: Str) -> Text? {
  if not line.chars.any(is_visible) { return none }

  (_, unindented) = unicode.split_prefix_where(line, is_padding)
  (name, padding) = unicode.split_suffix_where(unindented, is_padding)
  ends_visibly = name.chars.last() is some(last) and is_visible(last)
  if ends_visibly and padding.chars.first() is some(next) and shapes_letter(next) {
    return "{name}{next}"
  }

  name
}

pub fn parse(text: Str) -> List<Student> {
  claim if succeeds { not result.is_empty() }

  var students = List<Student>(), seen = Set<Text>()
  for index, line in text.replace("\r\n", "\n").replace("\r", "\n").lines() {
    name = name_on(line) else continue
    if not seen.add(key(name)) { fail Problem.repeated(index + 1) }
    students.push(Student { name, folder: folder_name(students.size + 1, name) })
  }

  if students.is_empty() { fail Problem.empty }
  students
}

// This leaves room to spare in a file system's longest name.
const max_folder_bytes = 100

// The number keeps folders apart when names have the same letters, or none.
fn folder_name(number: Int, name: Str) -> Text {
  var folder = number.zero_pad(2)
  for word in works.plain_words(name) {
    if word.chars.all(char => unicode.is_printable(char)) { folder.add("-{word}") }
  }

  unicode.nfc(folder.first_bytes(max_folder_bytes))
}
