fn all_draws(total: Size, seed: Int) -> List<Int> {
  var positions = Positions.new(total), rng = random.new(seed), drawn = List<Int>()
  while positions.next(edit rng) is some(position) { drawn.push(position) }
  drawn
}

test "every position comes up once" (total: u8, seed: Int) {
  expect all_draws(total, seed).sorted() == List.filled_by(total, i => i)
}

test "every order is about as likely as any other" {
  var counts = Map<List<Int>, Int>()
  for seed in 0..24_000 { counts.increment(all_draws(4, seed)) }
  expect counts.size == 24

  // That's four standard deviations each way.
  for _, count in counts { expect 876 <= count <= 1124 }
}

test "a huge collection costs nothing, and is drawn from end to end" {
  total = 1 << 50
  var positions = Positions.new(total), rng = random.new(1), tenths = Set<Int>()
  for _ in 0..200 {
    tenths.add((positions.next(edit rng) else panic("ran out")) * 10 / total)
  }

  expect tenths.size == 10
}
