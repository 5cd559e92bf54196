import ./aliases

fn folders(text: Str) -> Text { parse(text).map(student => student.folder).join(" ") }

test "blank lines, spaces, a byte-order mark and any line ending are ignored" {
  students = parse("\u{feff}Ann Lee\r\n\n  José O'Neil \r김민준")
  expect students.map(student => student.name).join("|") == "Ann Lee|José O'Neil|김민준"
  expect students.map(student => student.folder).join(" ") == "01-ann-lee 02-jose-o-neil 03-김민준"
}

test "any name gives a plain folder of its own" {
  expect folders("../../etc\netc\n..\na\u{1b}b c") == "01-etc 02-etc 03 04-c"
  expect folders("x".repeat(500)).size == 100
}

test "a line that only looks blank isn't a student" {
  expect folders("Ann\n{each("\u{200b}", "\u{feff}")}\nBo") == "01-ann 02-bo"
}

table Unseen  | text: Str {
  space       | " "
  tab         | "\t"
  fixed_space | "\u{a0}"
  zero_width  | "\u{200b}"
  direction   | "\u{200e}"
  byte_order  | "\u{feff}"
}

test "what can't be seen at the ends of its lines never changes a roster" (unseen: List<Unseen>) {
  pad = unseen.map(it => it.text).join("")
  expect parse("{pad}Ann{pad}\n{pad}\n{pad}Bo") == parse("Ann\nBo")
  expect parse("Ann\n{pad}Ann{pad}") fails Problem.repeated(2)
}

// These change how the letter before them is drawn.
table Shaper   | text: Str {
  non_joiner   | "\u{200c}"
  joiner       | "\u{200d}"
  mongolian_1  | "\u{180b}"
  mongolian_3  | "\u{180d}"
  mongolian_4  | "\u{180f}"
  selector_1   | "\u{fe00}"
  selector_16  | "\u{fe0f}"
  selector_17  | "\u{e0100}"
  selector_256 | "\u{e01ef}"
}

type Blank = unseen(Unseen) | shaper(Shaper) | braille | delete | control(Control, Bool)
type Control = u8 where it < 32

fn Blank.text(self) -> Text {
  match self {
    :unseen(unseen) => unseen.text
    :shaper(shaper) => shaper.text
    :braille => "\u{2800}"
    :delete => "\u{7f}"
    :control(code, is_high) => "{Char(if is_high { code + 128 } else { code })}"
  }
}

test "a line with nothing to see never changes a roster" (blanks: List<Blank>) {
  line = blanks.map(it => it.text()).join("")
  expect parse("{line}\nAnn\n{line}\nBo\n{line}") == parse("Ann\nBo")
  expect parse(line) fails Problem.empty
}

test "a name keeps just what shapes its last letter, and has the same folder and aliases" (
  shaper: Shaper,
  unseen: List<Unseen>,
  seed: u64,
) {
  pad = unseen.map(it => it.text).join("")
  plain = parse(each("രാമന്", "辻", "Işık", "x".repeat(96)))[0]
  name = "{plain.name}{shaper.text}"
  expect parse("{shaper.text}{pad}{name}{pad}{shaper.text}") == [Student { ..plain, name }]
  expect parse("{plain.name}{each(Unseen.all).text}{shaper.text}") == [plain]
  expect parse("{plain.name}\n{name}") fails Problem.repeated(2)
  expect aliases.of(name, seed) == aliases.of(plain.name, seed)
  expect aliases.former(name, seed) == aliases.former(plain.name, seed)
}

test "a roster needs a name, and can't repeat one" {
  expect parse(each("", " \n\n")) fails Problem.empty
  expect parse("Ann\n\nBo\nANN") fails Problem.repeated(4)
}

table Letter | written: Str | meant: Str {
  small      | "i"          | "i"
  capital    | "I"          | "i"
  dotless    | "ı"          | "i"
  dotted     | "İ"          | "i"
  loose_dot  | "I\u{307}"   | "i"
  acute      | "Í"          | "í"
  bare_acute | "ı\u{301}"   | "í"
  below      | "ị"          | "ị"
  both_dots  | "İ\u{323}"   | "ị"
  z          | "z"          | "z"
  dotted_z   | "Z\u{307}"   | "ż"
  hyphen     | "-"          | "-"
  space      | " "          | " "
}

test "a name repeats another just when they have the same letters, however they're written" (
  start: List<Letter>,
) {
  for one in Letter.all {
    for other in Letter.all {
      first = "A{start.map(it => it.written).join("")}{one.written}a"
      second = "a{start.map(it => it.meant).join("")}{other.written}A"
      if one.meant == other.meant {
        expect parse("{first}\n{second}") fails Problem.repeated(2)
      } else {
        expect parse("{first}\n{second}").size == 2
      }
    }
  }
}
