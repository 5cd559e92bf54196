fn draw_under(alias: aliases.Alias) -> PastDraw {
  dealt = Dealt { alias, museum: :chicago, id: 7, artist: "Dürer", title: "Hare", image_hash: "aa" }
  PastDraw { seed: 1, works: [dealt] }
}

test "a draw stays if the only one that supersedes it is left out" {
  middle = aliases.some_replacement_for(1)
  last = aliases.some_replacement_for(middle)
  var earlier = History.new()
  for alias in [last, middle, 1] { earlier.add(draw_under(alias)) }
  expect draws_from(earlier) == [draw_under(last), draw_under(1)]
}
