// The rule of the 50, which stops a draw when one museum's works keep being unusable.
import ./museums { MuseumFailure }
import ./picks { Rejection }
import ./works { Museum }

// With this many unusable works running, the fault is the museum's, and to go on could read all of
// its catalog.
const streak_limit = 50

// How many of each museum's works couldn't be used since its last pick, in any category. Each work
// that was dealt before takes one off, since a used-up category has no picks left to end a streak.
pub type Streaks { cleveland: Streak = 0, chicago: Streak = 0 }
type Streak = Int where 0 <= it < streak_limit

pub fn Streaks.new() -> Streaks { Streaks {} }

pub spec fn Streaks.total(self) -> Int { @cleveland + @chicago }

// `rejection` is none for a pick.
pub fn Streaks.note(edit self, museum: Museum, rejection: Rejection?) {
  edit streak = match museum {
    :cleveland => @cleveland
    :chicago => @chicago
  }

  match rejection {
    none => streak = 0
    some(:unclear_terms | :no_image) => streak = Streak.of(streak + 1) else fail MuseumFailure {
      museum,
      message: "{streak_limit} of its works running couldn't be used",
    }
    some(:dealt_before) => streak = max(streak - 1, 0)
    some(:duplicate | :other_period | :skipped) => {}
  }
}
