// A category is one medium in one period.
import ./works { Work }

pub table Medium | plural: Str {
  drawing        | "Drawings"
  painting       | "Paintings"
  print          | "Prints"
  photograph     | "Photographs"
  sculpture      | "Sculptures"
}

// Both years are included. Years BCE are negative.
pub data Period { first: i32, last: i32 } where first <= last

pub Period is Shown {
  fn text(self) -> Text { "{@first}..{@last}" }
}

pub Period is FromText {
  misfit = "must be two years in order, such as 1600..1799"

  fn read(text: Str) -> Period? {
    (before, after) = text.cut_text("..")
    first = try i32.of(try before.to_int())
    last = try i32.of(try (try after).to_int())
    if first > last { return none }
    Period { first, last }
  }
}

pub data Category { period: Period, medium: Medium }

pub fn Category.title(self) -> Text {
  "{@medium.plural}, {year_text(@period.first)} to {year_text(@period.last)}"
}

fn year_text(year: i32) -> Text {
  if year < 0 { "{-Int(year)} BCE" } else { "{year}" }
}

// A work belongs to the period in which it was begun, so it's never in two.
pub fn Period.has(self, work: Work) -> Bool {
  work.year_begun is some(year) and @first <= year <= @last
}

pub data Overlap { earlier: Period, later: Period }

pub Overlap is Shown {
  fn text(self) -> Text { "the periods {@earlier} and {@later} overlap" }
}

const usual_media: List<Medium> = [:drawing, :painting, :print]

const usual_periods: List<Period> = [
  Period { first: 1400, last: 1599 },
  Period { first: 1600, last: 1799 },
  Period { first: 1800, last: 1929 },
]

spec fn are_apart(a: Category, b: Category) -> Bool {
  a.medium != b.medium or a.period.last < b.period.first or b.period.last < a.period.first
}

spec fn all_apart(all: [Category]) -> Bool {
  every j in 0..all.size {
    every i in 0..j { are_apart(all[i], all[j]) }
  }
}

// Returns every medium in every period, and takes the usual ones for an empty list. The result is
// in a fixed order, so that the order of the options can't change a draw.
pub fn combine(periods: [Period], media: [Medium]) -> List<Category> {
  // No work can be in two categories.
  claim if succeeds { all_apart(result) }

  // The teacher gets each category that was asked for, and no other.
  claim if succeeds and not periods.is_empty() and not media.is_empty() {
    every category: Category {
      result.has(category) == (periods.has(category.period) and media.has(category.medium))
    }
  }

  in_order = if periods.is_empty() { usual_periods } else { periods.sorted_by(it => it.first) }
  var all = List<Category>()
  for at, period in in_order {
    // The previous period ends last of those so far, so only it can overlap this one.
    invariant every earlier in all { at > 0 and earlier.period.last <= in_order[at - 1].last }

    if at > 0 and in_order[at - 1].last >= period.first {
      fail Overlap { earlier: in_order[at - 1], later: period }
    }

    for done, medium in Medium.all {
      invariant every earlier in all {
        earlier.period.last < period.first
          or (earlier.period == period and Int(earlier.medium) < done)
      }

      invariant if not media.is_empty() {
        every category: Category {
          all.has(category)
            == (media.has(category.medium)
              and (in_order[..at].has(category.period)
                or (category.period == period and Int(category.medium) < done)))
        }
      }

      is_wanted = if media.is_empty() { usual_media.has(medium) } else { media.has(medium) }
      if is_wanted { all.push(Category { period, medium }) }
    }
  }

  all
}
