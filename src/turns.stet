// The order in which students are dealt to. Those who come first get any extra work.
import random

pub spec fn has_each_seat_once(order: [Size]) -> Bool {
  (every seat in 0..order.size { order.has(seat) }) and every j in 0..order.size {
    order[j] < order.size and every i in 0..j { order[i] != order[j] }
  }
}

// `had` is how many works each seat has had, and the fewest go first. Seats that are tied go round
// the roster from a random one of their own. With one start for the whole class, a student would
// nearly always lose a tie to the one just above.
pub fn order(had: [Size], edit rng: random.Rng) -> List<Size> {
  claim result.size == had.size and has_each_seat_once(result)
  claim every j in 0..result.size {
    every i in 0..j { had[result[i]] <= had[result[j]] }
  }

  seats = List.filled_by(had.size, seat => Size(seat)).sorted_by(seat => had[seat])
  var starts = Map<Size, Size>()
  for count, tied in seats.group_by(seat => had[seat]) {
    starts[count] = tied[rng.below(tied.size)]
  }

  seats.sorted_by(seat => (had[seat], seat < starts[had[seat]]))
}
