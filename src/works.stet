// What the draw knows about a work of art, whichever museum it comes from.
import unicode

pub table Museum | title: Str {
  cleveland      | "The Cleveland Museum of Art"
  chicago        | "The Art Institute of Chicago"
}

// Anything short of the museum's plain word that a work is free to reuse is unclear.
pub type Terms = public_domain | unclear

// A text is empty where the museum doesn't give it.
pub data Work {
  museum: Museum,
  id: Int,
  terms: Terms,
  title: Text = "",
  artist: Text = "",       // just the name
  attribution: Text = "",  // as a caption gives it, such as "after Raphael"
  year_begun: Int? = none,
  date: Text = "",
  technique: Text = "",
  credit: Text = "",
  page_address: Text = "",
  image_address: Text = "",
}

pub fn Work.shown_title(self) -> Str {
  if @title.is_empty() { "Untitled" } else { @title }
}

const placeholder_titles: List<Text> = ["", "untitled"]
const placeholder_artists: List<Text> = ["", "anonymous", "unknown", "unidentified"]

// Returns what every copy of this work has in common, such as two impressions of one print: its
// artist and title. Returns none if those don't single out a work, as "Untitled" doesn't.
pub fn Work.name(self) -> Text? {
  artist = plain_words(without_asides(@artist))
  title = plain_words(@title).join(" ")
  person = artist.filter(word => word != "artist").join(" ")
  if placeholder_titles.has(title) or placeholder_artists.has(person) { return none }
  "{artist.join(" ")}/{title}"
}

// Leaves out what's in parentheses, such as an artist's other name.
pub fn without_asides(text: Str) -> Text {
  var kept = "", depth = 0
  for char in text.chars {
    match char {
      '(' => depth += 1
      ')' if depth > 0 => depth -= 1
      else => if depth == 0 { kept.push_char(char) }
    }
  }

  unicode.words(kept).join(" ")
}

// Splits a text into lower-case words, without accents or punctuation.
pub fn plain_words(text: Str) -> List<Text> {
  var letters = ""
  for char in unicode.nfkd(unicode.fold_full(text)).chars {
    if not char is '\u{300}'..='\u{36f}' { letters.push_char(char) }
  }

  unicode
    .split_where(letters, char => char.is_space() or unicode.is_punctuation_or_symbol(char))
    .filter(word => not word.is_empty())
    .map(word => copy word)
}
