// The teacher's account of a draw.
import printf
import ./deal
import ./draw { Draw, Plan, Rejection, Tally }
import ./picks { Pick }
import ./roster { Student }

pub fn unfilled(plan: Plan, drawn: Draw) -> List<Tally> {
  // The teacher is told of a category just when the class has too few of it.
  claim every index, tally in drawn.tallies {
    result.has(tally) == (deal.class_share(drawn.hands, index) < plan.wanted)
  }

  // No student goes short without the teacher being told.
  claim if drawn.hands.size == plan.students {
    every index, tally in drawn.tallies {
      every seat in 0..drawn.hands.size {
        if deal.share(drawn.hands[seat], index) < plan.wanted / plan.students { result.has(tally) }
      }
    }
  }

  prove every index in 0..drawn.tallies.size {
    every seat in 0..drawn.hands.size {
      deal.class_share(drawn.hands, index)
        < drawn.hands.size * (deal.share(drawn.hands[seat], index) + 1)
    }
  } by {
    nobody_is_far_behind(drawn.hands, index, seat)
  }

  drawn.tallies.filter(tally => tally.picked < plan.wanted)
}

// With even shares, a class that has enough for one more each has given this student one more.
proof fn nobody_is_far_behind(hands: [List<Pick>], category: Int, seat: Int) {
  require deal.has_even_shares(hands) and 0 <= seat < hands.size
  claim deal.class_share(hands, category) < hands.size * (deal.share(hands[seat], category) + 1)

  sum_without(hands, seat, hand => deal.share(hand, category))
  sum_bounds(
    hands.without(seat),
    hand => deal.share(hand, category),
    0,
    deal.share(hands[seat], category) + 1,
  )
}

pub fn summary(plan: Plan, drawn: Draw) -> Text {
  var text = "Seed {plan.seed}, {plan.students.with_noun("student", "students")}\n\n"
  for tally in drawn.tallies {
    text.add("{tally.category.title()}: {tally.picked} of {plan.wanted}, ")
    text.add("drawn from {tally.listed.with_commas()} listed{rejections(tally)}\n")
  }

  short = unfilled(plan, drawn)
  text.add(if short.is_empty() { "\nEvery category is filled.\n" } else { "\nUnfilled:\n" })
  for tally in short {
    text.add("  {tally.category.title()}: {plan.wanted - tally.picked} short\n")
  }

  text
}

fn rejections(tally: Tally) -> Text {
  counts = Rejection.all.filter_map(why => {
    count = tally.rejected.count(rejection => rejection == why)
    if count == 0 { none } else { "{count} {why.reason}" }
  })

  if counts.is_empty() { "" } else { " (rejected: {counts.join(", ")})" }
}

pub fn who_has_what(students: [Student], drawn: Draw) -> Text {
  var text = ""
  for seat, hand in drawn.hands {
    text.add("\n{printf.replace_control_chars(students[seat].name)}\n")
    for pick in hand {
      title = printf.replace_control_chars(pick.work.shown_title())
      category = drawn.tallies[pick.category].category
      text.add("  {category.title()}: {title} [{pick.work.museum.name} {pick.work.id}]\n")
    }
  }

  text
}
