// The teacher's account of a draw.
import printf
import ./deal
import ./draw { Draw }
import ./filling { Tally }
import ./picks { Rejection }
import ./plans { Plan }
import ./roster { Student }

pub fn unfilled(plan: Plan, drawn: Draw) -> List<Tally> {
  // The teacher is told of a category just when the class has too few of it.
  claim every index, tally in drawn.tallies {
    result.has(tally) == (deal.class_share(drawn.hands, index) < plan.wanted)
  }

  // No student goes short without the teacher being told.
  claim if drawn.hands.size == plan.students.size {
    every index, tally in drawn.tallies {
      every seat in 0..drawn.hands.size {
        if deal.share(drawn.hands[seat], index) < plan.wanted / plan.students.size {
          result.has(tally)
        }
      }
    }
  }

  // Shares are even, so if the class had enough for one more each, this student would have it too.
  prove every index in 0..drawn.tallies.size {
    every seat in 0..drawn.hands.size {
      deal.class_share(drawn.hands, index)
        < drawn.hands.size * (deal.share(drawn.hands[seat], index) + 1)
    }
  }

  drawn.tallies.filter(tally => tally.picked < plan.wanted)
}

pub fn summary(plan: Plan, drawn: Draw) -> Text {
  var text = "Seed {plan.seed}, {plan.students.size.with_noun("student", "students")}\n"
  if not plan.skipped.is_empty() {
    in_order = plan.skipped.keys().sorted_by(id => (id.museum.name, id.number))
    text.add("Skipping {in_order.map(id => "{id}").join(", ")}\n")
  }

  if not plan.history.draws.is_empty() {
    text.add("After {plan.history.seeds().map(seed => "draw-{seed}").join(", ")}\n")
  }

  text.add("\n")
  for tally in drawn.tallies {
    text.add("{tally.category.title()}: {tally.picked} of {plan.wanted}, ")
    text.add("drawn from {tally.listed.with_commas()} listed{rejections(tally)}\n")
  }

  short = unfilled(plan, drawn)
  text.add(if short.is_empty() { "\nEvery category is filled.\n" } else { "\nUnfilled:\n" })
  for tally in short {
    text.add("  {tally.category.title()}: {plan.wanted - tally.picked} short\n")
  }

  text
}

fn rejections(tally: Tally) -> Text {
  counts = Rejection.all.filter_map(why => {
    count = tally.rejected.count(rejection => rejection == why)
    if count == 0 { none } else { "{count} {why.reason}" }
  })

  if counts.is_empty() { "" } else { " (rejected: {counts.join(", ")})" }
}

pub fn who_has_what(students: [Student], drawn: Draw) -> Text {
  var text = ""
  for seat, hand in drawn.hands {
    text.add("\n{printf.replace_control_chars(students[seat].name)}\n")
    for pick in hand {
      title = printf.replace_control_chars(pick.work.shown_title())
      category = drawn.tallies[pick.category].category
      text.add("  {category.title()}: {title} [{pick.work.museum.name} {pick.work.id}]\n")
    }
  }

  text
}
