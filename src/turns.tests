fn order_for(had: [Size], seed: u64) -> List<Size> {
  var rng = random.stream(seed, 0)
  order(had, edit rng)
}

test "those who have had the fewest go first" (seed: u64) {
  expect order_for([9, 0, 400, 8], seed) == [1, 3, 0, 2]
}

type ClassSize = Int where 1 <= it <= 40

test "if all have had equally many, the deal goes round the roster from the seed's seat" (
  students: ClassSize,
  each_had: Size,
  seed: u64,
) {
  var rng = random.stream(seed, 0)
  first_seat = rng.below(students)
  expect order_for(List.filled(students, each_had), seed)
    == List.filled_by(students, turn => Size((first_seat + turn) % students))
}

test "tied students have the same chance, wherever they are in the roster" {
  var had = List.filled(30, Size(9))
  for seat in [3, 4, 5] { had[seat] = 8 }
  var wins = Map<Size, Int>()
  for seed in 0..600 { wins.increment(order_for(had, u64(seed))[0]) }

  // Each should have 200, give or take three standard deviations.
  expect wins.size == 3 and wins.all((_, count) => 165 <= count <= 235)
}
