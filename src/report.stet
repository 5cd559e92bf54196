// The teacher's account of a draw.
import printf
import ./draw { Draw, Plan, Rejection, Tally }
import ./roster { Student }

pub fn unfilled(plan: Plan, drawn: Draw) -> List<Tally> {
  drawn.tallies.filter(tally => tally.picked < plan.wanted)
}

pub fn summary(plan: Plan, drawn: Draw) -> Text {
  var text = "Seed {plan.seed}, {plan.students.with_noun("student", "students")}\n\n"
  for tally in drawn.tallies {
    text.add("{tally.category.title()}: {tally.picked} of {plan.wanted}, ")
    text.add("drawn from {tally.listed.with_commas()} listed{rejections(tally)}\n")
  }

  short = unfilled(plan, drawn)
  text.add(if short.is_empty() { "\nEvery category is filled.\n" } else { "\nUnfilled:\n" })
  for tally in short {
    text.add("  {tally.category.title()}: {plan.wanted - tally.picked} short\n")
  }

  text
}

fn rejections(tally: Tally) -> Text {
  counts = Rejection.all.filter_map(why => {
    count = tally.rejected.count(rejection => rejection == why)
    if count == 0 { none } else { "{count} {why.reason}" }
  })

  if counts.is_empty() { "" } else { " (rejected: {counts.join(", ")})" }
}

pub fn who_has_what(students: [Student], drawn: Draw) -> Text {
  var text = ""
  for seat, hand in drawn.hands {
    text.add("\n{printf.replace_control_chars(students[seat].name)}\n")
    for pick in hand {
      title = printf.replace_control_chars(pick.work.shown_title())
      category = drawn.tallies[pick.category].category
      text.add("  {category.title()}: {title} [{pick.work.museum.name} {pick.work.id}]\n")
    }
  }

  text
}
