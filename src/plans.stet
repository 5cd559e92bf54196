// What the teacher asked for, and how its seed is used.
import random
import ./categories { Category }
import ./history { History }
import ./roster { Student }
import ./works { RecordId }

// `wanted` is the number of works in each category, for the whole class.
pub data Plan {
  seed: u64,
  students: List<Student>,
  wanted: Size,
  categories: List<Category>,
  skipped: Set<RecordId>,
  history: History,
} where students.size > 0

pub fn Plan.works_had(self, seat: Size) -> Size { @history.works_had(@students[seat].name) }

// A seed has many streams of random numbers. The deal takes stream 0, and each category one of
// those after it, so that however many works one category tries, the others' positions and the
// deal's ties stay the same. Every old seed depends on this numbering to give the same sets again.
pub fn Plan.rng_for_deal(self) -> random.Rng { random.stream(@seed, 0) }
pub fn Plan.rng_for_category(self, index: Size) -> random.Rng { random.stream(@seed, index + 1) }
