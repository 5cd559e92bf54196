fn compared_as(artist: Str, title: Str) -> Text? {
  Work { museum: :chicago, id: 1, terms: :public_domain, artist, title }.artist_and_title()
}

test "an artist and a title are compared without case, accents, spacing or punctuation" {
  expect compared_as("Albrecht Dürer", "Knight, Death, and the Devil")
    == "albrechtdurer/knightdeathandthedevil"
  expect compared_as("ALBRECHT  DURER", " Knight, Death and the Devil.")
    == "albrechtdurer/knightdeathandthedevil"
}

test "two spellings of one artist or title are the same" {
  (one, other) = each(
    ("The Artist's Mother", "The Artists Mother"),
    ("J.M.W. Turner", "JMW Turner"),
    ("Hammershøi", "Hammershoi"),
    ("Le Bœuf", "Le Boeuf"),
    ("Melen\u{ad}colia\u{200e}", "Melencolia"),
  )
  expect compared_as(one, "Hare") == compared_as(other, "Hare")
  expect compared_as("Goya", one) == compared_as("Goya", other)
}

table Spelling      | written: Str | plain: Str {
  letter            | "n"          | "n"
  capital           | "N"          | "n"
  accent            | "É"          | "e"
  loose_accent      | "e\u{301}"   | "e"
  slashed           | "Ø"          | "o"
  barred            | "ł"          | "l"
  ligature          | "œ"          | "oe"
  apostrophe        | "’"          | ""
  apostrophe_letter | "\u{2bc}"    | ""
  period            | "."          | ""
  hyphen            | "-"          | ""
  dash              | "–"          | " "
  fixed_space       | "\u{a0}"     | " "
  invisible         | "\u{200b}"   | ""
}

test "any spelling is the same as its plain letters" (spellings: List<Spelling>) {
  written = spellings.map(it => it.written).join("")
  plain = spellings.map(it => it.plain).join("")
  expect compared_as(written, "Hare") == compared_as(plain, "Hare")
  expect compared_as("Goya", written) == compared_as("Goya", plain)
}

test "plates with different numbers are different works" {
  var seen = Set<Text>()
  for first in 0..30 {
    for rest in ["", "-1", ", 2", " 12", ".1.2"] {
      expect seen.add(compared_as("Goya", "Plate {first}{rest}") else panic("it's untitled"))
    }
  }
}

test "different titles are told apart, in any script" {
  expect compared_as("Goya", "Plate 1") != compared_as("Goya", "Plate 2")
  expect compared_as("北斎", "凱風快晴") != compared_as("北斎", "山下白雨")
}

test "an untitled or anonymous work isn't compared by artist and title" {
  expect compared_as("Degas", each("", "Untitled", "[untitled]")) is none
  expect compared_as(each("", "Anonymous", "Unknown Artist", "Artist unknown"), "Portrait") is none
  expect compared_as("Unidentified artist", "Portrait") is none
}

test "an artist is anonymous whatever their trade or country, unless they're named" {
  nobody = each("Anonymous", "unknown", "Unidentified")
  kind = each("artist", "Maker", "Photographer", "engraver", "Italian")
  expect compared_as("{nobody} {kind}", "Portrait") is none
  expect compared_as("{kind}, {nobody}", "Portrait") is none
  expect compared_as("{nobody} {kind}, 16th century", "Portrait") is none
  expect compared_as("Nadar and {nobody} {kind}", "Portrait") is not none
  expect compared_as("Nadar ({kind} {nobody})", "Portrait") is not none
}

test "a record's id is read back as it's written" (museum: Museum, number: Size) {
  id = RecordId { museum, number }
  expect RecordId.read("{id}") == id
}

test "an id is a museum's name, a hyphen and digits" {
  expect RecordId.read(each("chicago-9", "chicago-009")) == RecordId { museum: :chicago, number: 9 }
  expect RecordId.read(each("", "chicago", "chicago9", "Chicago-9", " chicago-9", "-9")) is none
  number = each("+9", "9 ", "9.jpg", "9-1", "1_000", "0x9", "٩", "9223372036854775808")
  expect RecordId.read("chicago-{number}") is none
}
