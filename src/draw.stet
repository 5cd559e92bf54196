// Fills each category from random positions in the two museums' results, laid end to end.
import codec
import random
import sha256
import system
import web
import ./categories { Category }
import ./deal
import ./history { History }
import ./images
import ./museums { Museums }
import ./picks { Pick, Picks, Rejection }
import ./positions { Positions }
import ./results { Results }
import ./roster { Student }
import ./streaks { Streaks }
import ./turns
import ./works { RecordId, Work }

// `wanted` is the number of works in each category, for the whole class.
pub data Plan {
  seed: u64,
  students: List<Student>,
  wanted: Size,
  categories: List<Category>,
  skipped: Set<RecordId>,
  history: History,
} where students.size > 0

fn Plan.works_had(self, seat: Size) -> Size { @history.works_had(@students[seat].name) }

// `listed` is how many works the museums' searches counted.
pub data Tally { category: Category, listed: Size, picked: Size, rejected: List<Rejection> }

// There's a hand for each student, in the roster's order, and a tally for each category.
pub type Draw { pub readonly hands: List<List<Pick>>, pub readonly tallies: List<Tally> }
  claim deal.all_reusable(@hands) and deal.all_distinct(@hands)
  claim deal.has_even_shares(@hands) and deal.has_even_sizes(@hands)

  // A work was begun in the period of the category that it's dealt for.
  claim every hand in @hands {
    every pick in hand { is_in_its_period(pick, @tallies) }
  }

  // A tally says how many works the students really have.
  claim every index, tally in @tallies { deal.class_share(@hands, index) == tally.picked }

spec fn was_begun_in(work: Work, category: Category) -> Bool {
  work.year_begun is some(year) and category.period.first <= year <= category.period.last
}

spec fn is_in_its_period(pick: Pick, tallies: [Tally]) -> Bool {
  pick.category < tallies.size and was_begun_in(pick.work, tallies[pick.category].category)
}

spec fn is_skipped(work: Work, skipped: Set<RecordId>) -> Bool {
  skipped.has(RecordId { museum: work.museum, number: work.id })
}

// Picks the work or says why not. Its image is only fetched if nothing else rules it out.
fn consider<E>(
  museums: Museums,
  edit accepted: Picks,
  work: Work,
  skipped: Set<RecordId>,
  category: Category,
  index: Size,
  keep_image: fn(Str, [u8]) fails E,
) -> Rejection? {
  // A work is only rejected for a true reason, so a good one is never passed over.
  claim if succeeds and result is some(rejection) {
    match rejection {
      :skipped => is_skipped(work, skipped)
      :unclear_terms => work.terms != :public_domain
      :other_period => not was_begun_in(work, category)
      :no_image => images.fetch_jpeg(_, work.image_address) returned none
      :dealt_before => picks.Picks.refusal(_, work) returned some(:dealt_before)
        or picks.Picks.offer(_, work, _, _) returned some(:dealt_before)
      :duplicate => picks.Picks.refusal(_, work) returned some(:duplicate)
        or picks.Picks.offer(_, work, _, _) returned some(:duplicate)
    }
  }

  // A skipped work is rejected as that, whatever else is wrong with it or its image.
  claim if is_skipped(work, skipped) {
    succeeds and result == :skipped and images.fetch_jpeg never called
  }

  if skipped.has(work.record_id()) { return :skipped }
  if accepted.refusal(work) is some(refusal) { return refusal }
  if not category.period.has(work) { return :other_period }

  image = museums.image_of(work) else return :no_image
  image_hash = codec.hex(sha256.sha256(image))
  if accepted.offer(work, image_hash, index) is some(refusal) { return refusal }
  keep_image(image_hash, image)
  none
}

spec fn adds_to(earlier: Picks, later: Picks, index: Int, category: Category) -> Bool {
  later.all.starts_with(earlier.all) and every pick in later.all[earlier.all.size..] {
    pick.category == index and was_begun_in(pick.work, category)
  }
}

proof fn only_its_share_grows(earlier: Picks, later: Picks, index: Int, category: Category) {
  require adds_to(earlier, later, index, category)
  claim every other: Int {
    deal.share(later.all, other)
      == deal.share(earlier.all, other)
        + if other == index { later.all.size - earlier.all.size } else { 0 }
  }
}

spec fn leaves_out(accepted: Picks, skipped: Set<RecordId>) -> Bool {
  every pick in accepted.all { not is_skipped(pick.work, skipped) }
}

spec fn unusable(tally: Tally) -> Int {
  tally.rejected.count(rejection => rejection is :unclear_terms | :no_image)
}

spec fn dealt_before(tally: Tally) -> Int {
  tally.rejected.count(rejection => rejection is :dealt_before)
}

// Draws for the category at `index` until it's full or has no positions left.
fn fill<E>(
  museums: Museums,
  edit accepted: Picks,
  edit streaks: Streaks,
  plan: Plan,
  index: Size,
  keep_image: fn(Str, [u8]) fails E,
) -> Tally {
  // The tally counts the picks truly, and is short only if every listed work was looked at.
  claim if succeeds {
    accepted.all.size == (old accepted).all.size + result.picked and result.picked <= plan.wanted
  }

  claim if succeeds and result.picked < plan.wanted {
    result.picked + result.rejected.size == result.listed
  }

  // Each unusable work adds to a streak. A pick ends one, and a work dealt before takes one off.
  claim if succeeds {
    (old streaks).total() + unusable(result)
      <= 49 * result.picked + dealt_before(result) + streaks.total()
  }

  // What's listed is all that both museums counted.
  claim if succeeds {
    any Results.search(_, searched) returned found {
      searched == result.category
        and result.listed == found.in_cleveland.total + found.in_chicago.total
    }
  }

  // It adds only works of this category, and leaves the earlier picks alone.
  claim if succeeds { result.category == plan.categories[index] }
  claim identical(accepted.history, (old accepted).history)
  claim if succeeds { adds_to(old accepted, accepted, index, result.category) }
  claim if succeeds and leaves_out(old accepted, plan.skipped) {
    leaves_out(accepted, plan.skipped)
  }

  claim if succeeds {
    web.Client.get never failed and images.fetch_jpeg never failed
  }

  category = plan.categories[index]
  var results = Results.search(museums, category)
  listed = results.total()
  var tally = Tally { category, listed, picked: 0, rejected: [] }
  var undrawn = Positions.new(listed), rng = random.stream(plan.seed, index + 1)
  while tally.picked < plan.wanted {
    invariant tally.picked + tally.rejected.size == undrawn.drawn
    invariant (old streaks).total() + unusable(tally)
      <= 49 * tally.picked + dealt_before(tally) + streaks.total()
    invariant adds_to(old accepted, accepted, index, category)
    invariant if leaves_out(old accepted, plan.skipped) { leaves_out(accepted, plan.skipped) }
    invariant web.Client.get never failed and images.fetch_jpeg never failed

    work = results.work_at(museums, undrawn.next(edit rng) else break)
    verdict = consider(museums, edit accepted, work, plan.skipped, category, index, keep_image)
    streaks.note(work.museum, verdict)
    match verdict {
      some(rejection) => tally.rejected.push(rejection)
      none => tally.picked += 1
    }
  }

  tally
}

spec fn is_filled_or_used_up(tally: Tally, plan: Plan, index: Int) -> Bool {
  plan.categories.get(index) == tally.category
    and (tally.picked == plan.wanted
      or (tally.picked < plan.wanted and tally.picked + tally.rejected.size == tally.listed))
}

// Passes each pick's image to `keep_image`, with its hash. Calls are made one at a time, since
// which of two duplicates is kept mustn't depend on which reply comes first.
pub fn make<E>(museums: Museums, plan: Plan, keep_image: fn(Str, [u8]) fails E) -> Draw {
  claim if succeeds {
    result.hands.size == plan.students.size and result.tallies.size == plan.categories.size
  }

  claim if succeeds {
    every index, tally in result.tallies { is_filled_or_used_up(tally, plan, index) }
  }

  // A skipped work is never dealt.
  claim if succeeds {
    every hand in result.hands {
      every pick in hand { not is_skipped(pick.work, plan.skipped) }
    }
  }

  // Nor is a work that was dealt in a followed draw, or a duplicate of one.
  claim if succeeds {
    every hand in result.hands {
      every pick in hand { not picks.was_dealt(pick, plan.history) }
    }
  }

  // A larger set never goes to a student who has had more works.
  claim if succeeds {
    every a in 0..plan.students.size {
      every b in 0..plan.students.size {
        if result.hands[a].size > result.hands[b].size { plan.works_had(a) <= plan.works_had(b) }
      }
    }
  }

  // A student who was at most one work ahead of another still is.
  claim if succeeds {
    every a in 0..plan.students.size {
      every b in 0..plan.students.size {
        if plan.works_had(a) <= plan.works_had(b) + 1 {
          plan.works_had(a) + result.hands[a].size <= plan.works_had(b) + result.hands[b].size + 1
        }
      }
    }
  }

  // However large the catalogs are, it wades through no more than 49 unusable works before each
  // pick, 49 after each museum's last, and one for each work that it rejects as dealt before.
  claim if succeeds {
    result.tallies.sum(tally => unusable(tally))
      <= 49 * (result.tallies.sum(tally => tally.picked) + 2)
        + result.tallies.sum(tally => dealt_before(tally))
  }

  // A search, a page or an image that fails stops the draw, since to go on would change it.
  claim if succeeds {
    web.Client.get never failed and images.fetch_jpeg never failed
  }

  var accepted = Picks.new(plan.history), streaks = Streaks.new(), tallies = List<Tally>()
  for index, category in plan.categories {
    invariant tallies.size == index
    invariant every at, tally in tallies { deal.share(accepted.all, at) == tally.picked }
    invariant every pick in accepted.all { is_in_its_period(pick, tallies) }
    invariant tallies.sum(tally => unusable(tally))
      <= 49 * tallies.sum(tally => tally.picked)
        + tallies.sum(tally => dealt_before(tally))
        + streaks.total()

    Log.line(
      "Drawing {index + 1} of {plan.categories.size}: {system.unquoted_line(category.title())}"
    )
    spec earlier = accepted
    tallies.push(fill(museums, edit accepted, edit streaks, plan, index, keep_image))
    proof only_its_share_grows(earlier, accepted, index, category)
  }

  var rng = random.stream(plan.seed, 0)
  had = List.filled_by(plan.students.size, seat => plan.works_had(seat))
  Draw { hands: deal.deal(accepted, turns.order(had, edit rng)), tallies }
}
