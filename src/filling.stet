// Fills one category from random positions in its results.
import web
import ./categories { Category }
import ./images
import ./judge { is_skipped, was_begun_in }
import ./museums { Museums }
import ./picks { Picks, Rejection }
import ./plans { Plan }
import ./positions { Positions }
import ./results { Results }
import ./streaks { Streaks }
import ./works { RecordId }

// `listed` is how many works the museums' searches counted.
pub data Tally { category: Category, listed: Size, picked: Size, rejected: List<Rejection> }

pub spec fn unusable(tally: Tally) -> Int {
  tally.rejected.count(rejection => rejection is :unclear_terms | :no_image)
}

pub spec fn dealt_before(tally: Tally) -> Int {
  tally.rejected.count(rejection => rejection is :dealt_before)
}

pub spec fn adds_to(earlier: Picks, later: Picks, index: Int, category: Category) -> Bool {
  later.all.starts_with(earlier.all) and every pick in later.all[earlier.all.size..] {
    pick.category == index and was_begun_in(pick.work, category)
  }
}

spec fn leaves_out(accepted: Picks, skipped: Set<RecordId>) -> Bool {
  every pick in accepted.all { not is_skipped(pick.work, skipped) }
}

// Draws for the category at `index` until it's full or has no positions left.
pub fn fill<E>(
  museums: Museums,
  edit accepted: Picks,
  edit streaks: Streaks,
  plan: Plan,
  index: Size,
  keep_image: fn(Str, [u8]) fails E,
) -> Tally {
  // The tally counts the picks truly, and is short only if every listed work was looked at.
  claim if succeeds {
    accepted.all.size == (old accepted).all.size + result.picked and result.picked <= plan.wanted
  }

  claim if succeeds and result.picked < plan.wanted {
    result.picked + result.rejected.size == result.listed
  }

  // Each unusable work adds to a streak. A pick ends one, and a work dealt before takes one off.
  claim if succeeds {
    (old streaks).total() + unusable(result)
      <= 49 * result.picked + dealt_before(result) + streaks.total()
  }

  // What's listed is all that both museums counted.
  claim if succeeds {
    any Results.search(_, searched) returned found {
      searched == result.category
        and result.listed == found.in_cleveland.total + found.in_chicago.total
    }
  }

  // It adds only works of this category, and leaves the earlier picks alone.
  claim if succeeds { result.category == plan.categories[index] }
  claim identical(accepted.history, (old accepted).history)
  claim if succeeds { adds_to(old accepted, accepted, index, result.category) }
  claim if succeeds and leaves_out(old accepted, plan.skipped) {
    leaves_out(accepted, plan.skipped)
  }

  claim if succeeds {
    web.Client.get never failed and images.fetch_jpeg never failed
  }

  category = plan.categories[index]
  var results = Results.search(museums, category)
  listed = results.total()
  var tally = Tally { category, listed, picked: 0, rejected: [] }
  var undrawn = Positions.new(listed), rng = plan.rng_for_category(index)
  while tally.picked < plan.wanted {
    invariant tally.picked + tally.rejected.size == undrawn.drawn
    invariant (old streaks).total() + unusable(tally)
      <= 49 * tally.picked + dealt_before(tally) + streaks.total()
    invariant adds_to(old accepted, accepted, index, category)
    invariant if leaves_out(old accepted, plan.skipped) { leaves_out(accepted, plan.skipped) }
    invariant web.Client.get never failed and images.fetch_jpeg never failed

    work = results.work_at(museums, undrawn.next(edit rng) else break)
    verdict =
      judge.consider(museums, edit accepted, work, plan.skipped, category, index, keep_image)
    streaks.note(work.museum, verdict)
    match verdict {
      some(rejection) => tally.rejected.push(rejection)
      none => tally.picked += 1
    }
  }

  tally
}
