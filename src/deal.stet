// Deals the picks round the class like cards. Each category goes on from the seat where the last
// one stopped, so the same students don't come up short every time.
import ./picks { Pick, Picks, is_same_work }
import ./turns

pub spec fn share(hand: [Pick], category: Int) -> Int {
  hand.count(pick => pick.category == category)
}

spec fn is_ahead(turn: Int, pointer: Int) -> Int {
  if turn < pointer { 1 } else { 0 }
}

// How many works of the category the class has in all.
pub spec fn class_share(hands: [List<Pick>], category: Int) -> Int {
  hands.sum(hand => share(hand, category))
}

// No work with unclear reuse terms is included.
pub spec fn all_reusable(hands: [List<Pick>]) -> Bool {
  every hand in hands {
    every pick in hand { pick.work.terms == :public_domain }
  }
}

// No work goes to two students, or twice to one.
pub spec fn all_distinct(hands: [List<Pick>]) -> Bool {
  every a in 0..hands.size {
    every b in 0..hands.size {
      every i in 0..hands[a].size {
        every j in 0..hands[b].size {
          if a != b or i != j { not is_same_work(hands[a][i], hands[b][j]) }
        }
      }
    }
  }
}

// Students' shares of a category differ by at most one.
pub spec fn has_even_shares(hands: [List<Pick>]) -> Bool {
  every category: Int {
    every a in 0..hands.size {
      every b in 0..hands.size { share(hands[a], category) <= share(hands[b], category) + 1 }
    }
  }
}

// Shortages don't pile up on one student.
pub spec fn has_even_sizes(hands: [List<Pick>]) -> Bool {
  every a in hands {
    every b in hands { a.size <= b.size + 1 }
  }
}

// Returns a hand for each seat, and goes round them in this order.
pub fn deal(picks: Picks, order: [Size]) -> List<List<Pick>> {
  proved require order.size > 0 and turns.has_each_seat_once(order)
  claim result.size == order.size
  claim all_reusable(result) and all_distinct(result)
  claim has_even_shares(result) and has_even_sizes(result)

  // Any extra works go to those who come first.
  claim every j in 0..order.size {
    every i in 0..j { result[order[i]].size >= result[order[j]].size }
  }

  // Every pick is dealt, and nothing else is.
  claim result.sum(hand => hand.size) == picks.all.size
  claim every category: Int { class_share(result, category) == share(picks.all, category) }
  claim every hand in result {
    every pick in hand { picks.all.has(pick) }
  }

  students = order.size
  var hands = List.filled(students, List<Pick>()), turn = 0

  // The proof counts laps of the class, and notes where the current category began.
  spec var laps = 0
  spec var current = 0
  spec var start_laps = 0
  spec var start_turn = 0
  for at, pick in picks.all {
    invariant hands.size == students and 0 <= turn < students
    invariant hands.sum(hand => hand.size) == at
    invariant every category: Int {
      class_share(hands, category) == share(picks.all[..at], category)
    }

    invariant every hand in hands {
      every dealt in hand { picks.all[..at].has(dealt) }
    }

    invariant all_distinct(hands) and has_even_shares(hands)

    // Whoever the deal has passed on this lap has one more, overall and in the current category.
    invariant every t in 0..students { hands[order[t]].size == laps + is_ahead(t, turn) }
    invariant current == if at == 0 { 0 } else { picks.all[at - 1].category }
    invariant every t in 0..students {
      share(hands[order[t]], current)
        == laps - start_laps + is_ahead(t, turn) - is_ahead(t, start_turn)
    }

    invariant every category: Int {
      every s in 0..students {
        if category > current { share(hands[s], category) == 0 }
      }
    }

    spec start_laps = if pick.category == current { start_laps } else { laps }
    spec start_turn = if pick.category == current { start_turn } else { turn }
    spec current = pick.category
    spec laps += if turn + 1 == students { 1 } else { 0 }
    hands[order[turn]].push(pick)
    turn = if turn + 1 == students { 0 } else { turn + 1 }
  }

  hands
}
