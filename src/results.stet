// One category's search results at both museums, laid end to end with Cleveland's first. A page is
// only fetched when one of its works is needed.
import ./categories { Category }
import ./chicago
import ./cleveland
import ./museums { MuseumFailure, Museums }
import ./works { Museum, RecordId, Work }

// `fetched` has the works on the pages that have been fetched, by position.
pub type Results {
  pub readonly in_cleveland: cleveland.Search,
  pub readonly in_chicago: chicago.Search,
  fetched: Map<Int, Work> = Map(),
  position_of: Map<RecordId, Int> = Map(),
}
  // No record is at two positions.
  claim every position, work in @fetched { @position_of.get(work.record_id()) == position }

pub fn Results.search(museums: Museums, category: Category) -> Results {
  Results {
    in_cleveland: calling(:cleveland, () => museums.cleveland.search(category)),
    in_chicago: calling(:chicago, () => museums.chicago.search(category)),
  }
}

pub fn Results.total(self) -> Size {
  Size.of(@in_cleveland.total + @in_chicago.total)
    else fail MuseumFailure { museum: :chicago, message: "its count is impossibly large" }
}

pub fn Results.work_at(edit self, museums: Museums, position: Size) -> Work {
  if @fetched.get(position) is some(work) { return work }

  boundary = @in_cleveland.total
  (offset, page) = if position < boundary {
    (0, calling(:cleveland, () => museums.cleveland.page_holding(@in_cleveland, position)))
  } else {
    (
      boundary,
      calling(:chicago, () => museums.chicago.page_holding(edit @in_chicago, position - boundary)),
    )
  }

  for at, work in page.works { @add(offset + page.start + at, work) }
  page.works[position - offset - page.start]
}

// A record that turns up twice has taken the place of another, which could then never be drawn.
fn Results.add(edit self, position: Int, take work: Work) {
  if @position_of.has(work.record_id()) {
    fail MuseumFailure {
      museum: work.museum,
      message: "its order changed during the draw, and work {work.id} was listed twice",
    }
  }

  @position_of[work.record_id()] = position
  @fetched[position] = work
}

fn calling<T: Owned, E: Shown>(museum: Museum, call: fn() -> T fails E) -> T {
  call() catch e { fail MuseumFailure { museum, message: "{e}" } }
}
