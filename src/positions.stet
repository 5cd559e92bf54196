// Draws positions from 0 to total - 1 at random, without replacement. It's a Fisher-Yates shuffle
// that's done a step at a time, and stores only the slots that it has touched.
import random

pub type Positions {
  pub readonly total: Size,
  pub readonly drawn: Size = 0,  // the slots before this one hold what has been drawn
  moved: Map<Int, Int> = Map(),
}
  claim @drawn <= @total
  claim every slot in 0..@total { 0 <= in_slot(@moved, slot) < @total }
  claim every a in 0..@total {
    every b in 0..@total {
      if a != b { in_slot(@moved, a) != in_slot(@moved, b) }
    }
  }

fn in_slot(moved: Map<Int, Int>, slot: Int) -> Int { moved.get(slot) else slot }

pub fn Positions.new(total: Size) -> Positions { Positions { total } }

pub fn Positions.next(edit self, edit rng: random.Rng) -> Size? {
  // The positions run out only after `total` draws, and none comes up twice.
  claim @total == old @total and (result is none) == (old @drawn == @total)
  claim if result is none { @drawn == @total }
  claim every slot in 0..old @drawn { in_slot(@moved, slot) == in_slot(old @moved, slot) }
  claim if result is some(position) {
    position < @total and @drawn == old @drawn + 1 and position == in_slot(@moved, old @drawn)
  }

  if @drawn == @total { return none }
  slot = @drawn + rng.below(@total - @drawn)
  position = in_slot(@moved, slot)
  @moved[slot] = in_slot(@moved, @drawn)
  @moved[@drawn] = position
  @drawn += 1
  position
}
