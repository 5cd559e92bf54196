fn name_of(artist: Str, title: Str) -> Text? {
  Work { museum: :chicago, id: 1, terms: :public_domain, artist, title }.name()
}

test "a name ignores case, accents, spacing and punctuation" {
  expect name_of("Albrecht Dürer", "Knight, Death, and the Devil")
    == "albrechtdurer/knightdeathandthedevil"
  expect name_of("ALBRECHT  DURER", " Knight, Death and the Devil.")
    == "albrechtdurer/knightdeathandthedevil"
}

test "two spellings of one artist or title give one name" {
  (one, other) = each(
    ("The Artist's Mother", "The Artists Mother"),
    ("J.M.W. Turner", "JMW Turner"),
    ("Hammershøi", "Hammershoi"),
    ("Le Bœuf", "Le Boeuf"),
    ("Melen\u{ad}colia\u{200e}", "Melencolia"),
  )
  expect name_of(one, "Hare") == name_of(other, "Hare")
  expect name_of("Goya", one) == name_of("Goya", other)
}

table Spelling      | written: Str | plain: Str {
  letter            | "n"          | "n"
  capital           | "N"          | "n"
  accent            | "É"          | "e"
  loose_accent      | "e\u{301}"   | "e"
  slashed           | "Ø"          | "o"
  barred            | "ł"          | "l"
  ligature          | "œ"          | "oe"
  apostrophe        | "’"          | ""
  apostrophe_letter | "\u{2bc}"    | ""
  period            | "."          | ""
  hyphen            | "-"          | ""
  dash              | "–"          | " "
  fixed_space       | "\u{a0}"     | " "
  invisible         | "\u{200b}"   | ""
}

test "any spelling has the name that its plain letters have" (spellings: List<Spelling>) {
  written = spellings.map(it => it.written).join("")
  plain = spellings.map(it => it.plain).join("")
  expect name_of(written, "Hare") == name_of(plain, "Hare")
  expect name_of("Goya", written) == name_of("Goya", plain)
}

test "plates with different numbers have different names" {
  var names = Set<Text>()
  for first in 0..30 {
    for rest in ["", "-1", ", 2", " 12", ".1.2"] {
      expect names.add(name_of("Goya", "Plate {first}{rest}") else panic("it has no name"))
    }
  }
}

test "different titles have different names, in any script" {
  expect name_of("Goya", "Plate 1") != name_of("Goya", "Plate 2")
  expect name_of("北斎", "凱風快晴") != name_of("北斎", "山下白雨")
}

test "an untitled or anonymous work has no name" {
  expect name_of("Degas", each("", "Untitled", "[untitled]")) is none
  expect name_of(each("", "Anonymous", "Unknown Artist", "Artist unknown"), "Portrait") is none
  expect name_of("Unidentified artist", "Portrait") is none
}

test "an artist is anonymous whatever their trade or country, unless they're named" {
  nobody = each("Anonymous", "unknown", "Unidentified")
  kind = each("artist", "Maker", "Photographer", "engraver", "Italian")
  expect name_of("{nobody} {kind}", "Portrait") is none
  expect name_of("{kind}, {nobody}", "Portrait") is none
  expect name_of("{nobody} {kind}, 16th century", "Portrait") is none
  expect name_of("Nadar and {nobody} {kind}", "Portrait") is not none
  expect name_of("Nadar ({kind} {nobody})", "Portrait") is not none
}

test "a record's id is read back as it's written" (museum: Museum, number: Size) {
  id = RecordId { museum, number }
  expect RecordId.read("{id}") == id
}

test "an id is a museum's name, a hyphen and digits" {
  expect RecordId.read(each("chicago-9", "chicago-009")) == RecordId { museum: :chicago, number: 9 }
  expect RecordId.read(each("", "chicago", "chicago9", "Chicago-9", " chicago-9", "-9")) is none
  number = each("+9", "9 ", "9.jpg", "9-1", "1_000", "0x9", "٩", "9223372036854775808")
  expect RecordId.read("chicago-{number}") is none
}
