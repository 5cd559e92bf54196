// What the draw knows about a work of art, whichever museum it comes from.
import text_search
import unicode
import ./reuse { Terms }

pub table Museum | title: Str {
  cleveland      | "The Cleveland Museum of Art"
  chicago        | "The Art Institute of Chicago"
}

// A text is empty where the museum doesn't give it.
pub data Work {
  museum: Museum,
  id: Int,
  terms: Terms,
  title: Text = "",
  artist: Text = "",       // just the name
  attribution: Text = "",  // as a caption gives it, such as "after Raphael"
  year_begun: Int? = none,
  date: Text = "",
  technique: Text = "",
  credit: Text = "",
  page_address: Text = "",
  image_address: Text = "",
}

// The two museums may use the same number for different records.
pub data RecordId { museum: Museum, number: Int }

pub RecordId is Shown {
  fn text(self) -> Text { "{@museum.name}-{@number}" }
}

pub RecordId is FromText {
  misfit = "must be cleveland- or chicago- and a record's number, such as chicago-9"

  fn read(text: Str) -> RecordId? {
    (name, digits) = text.cut('-')
    RecordId { museum: try Museum.from_name(name), number: try (try digits).parse_digits(10) }
  }
}

pub fn Work.record_id(self) -> RecordId { RecordId { museum: @museum, number: @id } }

pub fn Work.shown_title(self) -> Str {
  if @title.is_empty() { "Untitled" } else { @title }
}

const placeholder_titles: List<Text> = ["", "untitled"]

// That's "Unidentified Photographer" or "Artist unknown", but not "Nadar and unknown assistant".
fn is_anonymous(artist: [Text]) -> Bool {
  artist.all(word => word == "artist")
    or artist.first_items(2).any(word => word is "anonymous" | "unknown" | "unidentified")
}

pub fn Work.artist_and_title(self) -> Text? { plain_artist_and_title(@artist, @title) }

// Returns what every copy of a work has in common, such as two impressions of one print: its
// artist and title. Returns none if those don't single out a work, as "Untitled" doesn't.
pub fn plain_artist_and_title(given_artist: Str, given_title: Str) -> Text? {
  artist = plain_words(without_asides(given_artist))
  title = run_together(plain_words(given_title))
  if placeholder_titles.has(title) or is_anonymous(artist) { return none }
  "{run_together(artist)}/{title}"
}

// Punctuation may or may not part two words, as in "J.M.W." and "JMW". So only numbers are kept
// apart, as in "Plate 1-2" and "Plate 12".
fn run_together(words: [Text]) -> Text {
  var joined = ""
  for word in words {
    if joined.bytes.last() is some('0'..='9') and word.get(0) is some('0'..='9') {
      joined.push(' ')
    }

    joined.add(word)
  }

  joined
}

// Leaves out what's in parentheses, such as an artist's other name.
pub fn without_asides(text: Str) -> Text {
  var kept = "", depth = 0
  for char in text.chars {
    match char {
      '(' => depth += 1
      ')' if depth > 0 => depth -= 1
      else => if depth == 0 { kept.push_char(char) }
    }
  }

  unicode.words(kept).join(" ")
}

// Splits a text into lower-case words, without accents or punctuation.
pub fn plain_words(text: Str) -> List<Text> {
  var letters = ""
  for char in unicode.nfkd(unicode.fold_full(text)).chars {
    if char is '\u{300}'..='\u{36f}' or unicode.is_default_ignorable(char) { continue }
    letters.push_char(char)
  }

  // Letters such as ø and œ have no accent to split off.
  folded = text_search.fold(letters)
  unicode
    .split_where(folded, char => char.is_space() or unicode.is_punctuation_or_symbol(char))
    .filter(word => not word.is_empty())
    .map(word => copy word)
}
