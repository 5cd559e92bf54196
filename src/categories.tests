fn years(first: i32, last: i32) -> Period { Period { first, last } }

test "a period is two years in order" {
  expect Period.read("1600..1799") == years(1600, 1799)
  expect Period.read("-500..-500") == years(-500, -500)
  expect Period.read(each("", "1600", "1600..", "1799..1600", "a..b", "0..9999999999")) is none
}

test "a work is in the period in which it was begun" {
  work = Work { museum: :chicago, id: 1, terms: :public_domain }
  period = years(1600, 1799)
  expect period.has(Work { ..work, year_begun: each(1600, 1799) })
  expect not period.has(Work { ..work, year_begun: each(1599, 1800) })
  expect not period.has(work)
}

test "categories come in one order, however they were asked for" {
  all = combine([years(1, 99), years(-500, 0)], [:sculpture, :drawing, :sculpture])
  expect all.map(category => category.title()).join("; ")
    == "Drawings, 500 BCE to 0; Sculptures, 500 BCE to 0; Drawings, 1 to 99; Sculptures, 1 to 99"
}

test "the usual draw has three media in three periods" {
  expect combine([], []).size == 9
  expect combine([], []) == combine(
    [years(1400, 1599), years(1600, 1799), years(1800, 1929)],
    [:drawing, :painting, :print],
  )
}

test "periods may not share a year" {
  expect combine([years(1700, 1800), years(1600, 1700)], []) fails Overlap { .. }
}
