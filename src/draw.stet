// A whole draw: it fills each category in turn, and then deals the picks.
import system
import web
import ./categories { Category }
import ./deal
import ./filling { Tally, adds_to, dealt_before, fill, unusable }
import ./images
import ./judge { is_skipped, was_begun_in }
import ./museums { Museums }
import ./picks { Pick, Picks }
import ./plans { Plan }
import ./streaks { Streaks }
import ./turns

// There's a hand for each student, in the roster's order, and a tally for each category.
pub type Draw { pub readonly hands: List<List<Pick>>, pub readonly tallies: List<Tally> }
  claim deal.all_reusable(@hands) and deal.all_distinct(@hands)
  claim deal.has_even_shares(@hands) and deal.has_even_sizes(@hands)

  // A work was begun in the period of the category that it's dealt for.
  claim every hand in @hands {
    every pick in hand { is_in_its_period(pick, @tallies) }
  }

  // A tally says how many works the students really have.
  claim every index, tally in @tallies { deal.class_share(@hands, index) == tally.picked }

spec fn is_in_its_period(pick: Pick, tallies: [Tally]) -> Bool {
  pick.category < tallies.size and was_begun_in(pick.work, tallies[pick.category].category)
}

proof fn only_its_share_grows(earlier: Picks, later: Picks, index: Int, category: Category) {
  require adds_to(earlier, later, index, category)
  claim every other: Int {
    deal.share(later.all, other)
      == deal.share(earlier.all, other)
        + if other == index { later.all.size - earlier.all.size } else { 0 }
  }
}

spec fn is_filled_or_used_up(tally: Tally, plan: Plan, index: Int) -> Bool {
  plan.categories.get(index) == tally.category
    and (tally.picked == plan.wanted
      or (tally.picked < plan.wanted and tally.picked + tally.rejected.size == tally.listed))
}

// Passes each pick's image to `keep_image`, with its hash. Calls are made one at a time, since
// which of two duplicates is kept mustn't depend on which reply comes first.
pub fn make<E>(museums: Museums, plan: Plan, keep_image: fn(Str, [u8]) fails E) -> Draw {
  claim if succeeds {
    result.hands.size == plan.students.size and result.tallies.size == plan.categories.size
  }

  claim if succeeds {
    every index, tally in result.tallies { is_filled_or_used_up(tally, plan, index) }
  }

  // A skipped work is never dealt.
  claim if succeeds {
    every hand in result.hands {
      every pick in hand { not is_skipped(pick.work, plan.skipped) }
    }
  }

  // Nor is a work that was dealt in a followed draw, or a duplicate of one.
  claim if succeeds {
    every hand in result.hands {
      every pick in hand { not picks.was_dealt(pick, plan.history) }
    }
  }

  // A larger set never goes to a student who has had more works.
  claim if succeeds {
    every a in 0..plan.students.size {
      every b in 0..plan.students.size {
        if result.hands[a].size > result.hands[b].size { plan.works_had(a) <= plan.works_had(b) }
      }
    }
  }

  // A student who was at most one work ahead of another still is.
  claim if succeeds {
    every a in 0..plan.students.size {
      every b in 0..plan.students.size {
        if plan.works_had(a) <= plan.works_had(b) + 1 {
          plan.works_had(a) + result.hands[a].size <= plan.works_had(b) + result.hands[b].size + 1
        }
      }
    }
  }

  // However large the catalogs are, it wades through no more than 49 unusable works before each
  // pick, 49 after each museum's last, and one for each work that it rejects as dealt before.
  claim if succeeds {
    result.tallies.sum(tally => unusable(tally))
      <= 49 * (result.tallies.sum(tally => tally.picked) + 2)
        + result.tallies.sum(tally => dealt_before(tally))
  }

  // A search, a page or an image that fails stops the draw, since to go on would change it.
  claim if succeeds {
    web.Client.get never failed and images.fetch_jpeg never failed
  }

  var accepted = Picks.new(plan.history), streaks = Streaks.new(), tallies = List<Tally>()
  for index, category in plan.categories {
    invariant tallies.size == index
    invariant every at, tally in tallies { deal.share(accepted.all, at) == tally.picked }
    invariant every pick in accepted.all { is_in_its_period(pick, tallies) }
    invariant tallies.sum(tally => unusable(tally))
      <= 49 * tallies.sum(tally => tally.picked)
        + tallies.sum(tally => dealt_before(tally))
        + streaks.total()

    Log.line(
      "Drawing {index + 1} of {plan.categories.size}: {system.unquoted_line(category.title())}"
    )
    spec earlier = accepted
    tallies.push(fill(museums, edit accepted, edit streaks, plan, index, keep_image))
    proof only_its_share_grows(earlier, accepted, index, category)
  }

  var rng = plan.rng_for_deal()
  had = List.filled_by(plan.students.size, seat => plan.works_had(seat))
  Draw { hands: deal.deal(accepted, turns.order(had, edit rng)), tallies }
}
