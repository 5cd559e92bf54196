// A category is one medium in one period.
import ./works { Work }

pub table Medium | plural: Str {
  drawing        | "Drawings"
  painting       | "Paintings"
  print          | "Prints"
  photograph     | "Photographs"
  sculpture      | "Sculptures"
}

// Both years are included. Years BCE are negative.
pub data Period { first: i32, last: i32 } where first <= last

pub Period is Shown {
  fn text(self) -> Text { "{@first}..{@last}" }
}

pub Period is FromText {
  misfit = "must be two years in order, such as 1600..1799"

  fn read(text: Str) -> Period? {
    (before, after) = text.cut_text("..")
    first = try i32.of(try before.to_int())
    last = try i32.of(try (try after).to_int())
    if first > last { return none }
    Period { first, last }
  }
}

pub data Category { period: Period, medium: Medium }

pub fn Category.title(self) -> Text {
  "{@medium.plural}, {year_text(@period.first)} to {year_text(@period.last)}"
}

fn year_text(year: i32) -> Text {
  if year < 0 { "{-Int(year)} BCE" } else { "{year}" }
}

// A work belongs to the period in which it was begun, so it's never in two.
pub fn Period.has(self, work: Work) -> Bool {
  work.year_begun is some(year) and @first <= year <= @last
}

pub data Overlap { earlier: Period, later: Period }

pub Overlap is Shown {
  fn text(self) -> Text { "the periods {@earlier} and {@later} overlap" }
}

const usual_media: List<Medium> = [:drawing, :painting, :print]

const usual_periods: List<Period> = [
  Period { first: 1400, last: 1599 },
  Period { first: 1600, last: 1799 },
  Period { first: 1800, last: 1929 },
]

// Returns every medium in every period, and takes the usual ones for an empty list. The result is
// in a fixed order, so that the order of the options can't change a draw.
pub fn combine(periods: [Period], media: [Medium]) -> List<Category> {
  in_order = if periods.is_empty() { usual_periods } else { periods.sorted_by(it => it.first) }
  var all = List<Category>()
  for at, period in in_order {
    if at > 0 and in_order[at - 1].last >= period.first {
      fail Overlap { earlier: in_order[at - 1], later: period }
    }

    for medium in Medium.all {
      is_wanted = if media.is_empty() { usual_media.has(medium) } else { media.has(medium) }
      if is_wanted { all.push(Category { period, medium }) }
    }
  }

  all
}
