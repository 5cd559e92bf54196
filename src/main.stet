// fairdraw ROSTER OUT [--seed N] [--each N] [--period FIRST..LAST]... [--medium NAME]...
//   [--skip WORK]... [--after DRAW]...
import cli
import client
import error
import io
import system
import ./categories { Medium, Period }
import ./chicago
import ./cleveland
import ./draw { Draw }
import ./history { History }
import ./history_file { Problem }
import ./museums { MuseumFailure, Museums }
import ./output { Output }
import ./plans { Plan }
import ./report
import ./roster { Student }
import ./sheet
import ./works { RecordId }

// Deals each student in ROSTER, a file with one name on each line, a study set of public-domain
// works from the museums of Cleveland and Chicago. The sets are saved in OUT/draw-SEED.
data Options {
  roster: cli.File,
  out: cli.File,
  seed: u64?,                // repeats a draw (default: a new one)
  per_student: Count = 1,    // works for each student in each category
  periods: List<Period>,     // years to draw from (default: 1400..1599, 1600..1799, 1800..1929)
  media: List<Medium>,       // what to draw (default: drawing, painting, print)
  skipped: List<RecordId>,   // a work to leave out, such as chicago-9
  followed: List<cli.File>,  // an earlier draw's folder, whose works aren't dealt again
}

Options is cli.Cli {
  roster as "ROSTER",
  out as "OUT",
  per_student as "--each N",
  periods as "--period FIRST..LAST",
  media as "--medium",
  skipped as "--skip WORK",
  followed as "--after DRAW"
}

type Count = Int where it >= 1

table Exit      | code: u8 {
  filled        | 0
  unfilled      | 1
  bad_input     | 2
  museum_failed | 3
  write_failed  | 4
}

data Failure { exit: Exit, message: Text }

data CannotFollow { folder: Text, problem: Problem }

CannotFollow is Shown {
  fn text(self) -> Text { "can't follow {@folder}: {@problem.message}" }
}

// A new seed is short enough to write down.
const new_seeds = 1_000_000_000

fn read_history(folder: Path) -> List<u8> {
  io.read("{folder}/history.json") catch e {
    fail match e.reason {
      :missing => if (io.exists(folder) catch _ { true }) {
        Problem.missing
      } else {
        Problem.no_folder
      }
      :not_folder => Problem.not_folder
      else => Problem.unreadable
    }
  }
}

fn follow_all(folders: [cli.File]) -> History {
  claim if succeeds { io.read never failed and history_file.follow never failed }
  claim if succeeds { history_file.follow.calls.size == folders.size }

  var earlier = History.new()
  for folder in folders {
    history_file.follow(edit earlier, read_history(folder.path())) catch problem {
      fail CannotFollow { folder: folder.text(), problem }
    }
  }

  earlier
}

fn make_plan(options: Options, students: [Student]) -> Plan {
  claim if succeeds {
    result.students == students and result.wanted == options.per_student * students.size
  }

  claim if succeeds {
    every id: RecordId { result.skipped.has(id) == options.skipped.has(id) }
  }

  wanted =
    Size.of(i128(options.per_student) * students.size) else fail error.other("--each is too large")
  Plan {
    seed: options.seed else u64(Random.below(new_seeds)),
    students,
    wanted,
    categories: categories.combine(options.periods, options.media),
    skipped: Set.of(options.skipped),
    history: follow_all(options.followed),
  }
}

fn save(out: Output, plan: Plan, drawn: Draw) {
  // A draw isn't published if a page, an image or its history couldn't be put in its folder.
  claim before output.Output.finish(_, _) { io.save never failed and io.rename_new never failed }

  for seat, hand in drawn.hands {
    student = plan.students[seat]
    out.add_student(
      student.folder,
      sheet.page(student.name, hand, plan.categories, plan.wanted / plan.students.size),
    )
    for pick in hand {
      out.give_image(pick.image_hash, student.folder, sheet.image_name(pick))
    }
  }

  entry = history_file.entry(plan.seed, plan.students, drawn.hands)
  out.add_history(history_file.encode(entry, plan.history))
  out.finish(report.summary(plan, drawn) + report.who_has_what(plan.students, drawn))
}

fn run(options: Options) -> Exit {
  // Exit codes 0 and 1 mean that the draw was published.
  claim if succeeds { output.Output.finish returned _ }

  // OUT isn't touched, nor a museum called, unless every named history could be followed.
  claim before output.open(_, _) { follow_all(options.followed) returned _ }
  claim before draw.make(_, _, _) { follow_all(options.followed) returned _ }

  (plan, museums) = {
    students = roster.parse(io.read_text(options.roster.path()))
    museums = Museums { cleveland: cleveland.configured(), chicago: chicago.configured() }
    (make_plan(options, students), museums)
  } catch e {
    fail Failure { exit: :bad_input, message: "{e}" }
  }

  out = output.open(options.out.path(), plan.seed) catch e {
    fail Failure { exit: :write_failed, message: "{e}" }
  }

  Log.line("Seed {plan.seed}")
  drawn = {
    // The client's log lines are for programmers, and a failure has its own message.
    drawn = with Http = client.new_pool(quiet: true) {
      draw.make(museums, plan, (hash, image) => out.hold_image(hash, image))
    }

    save(out, plan, drawn)
    drawn
  } catch e {
    out.discard()
    fail match e {
      MuseumFailure(why) => Failure {
        exit: :museum_failed,
        message: "{why.museum.title}: {why.message}",
      }
      io.Error(why) => Failure { exit: :write_failed, message: "{why}" }
    }
  }

  Console.print("{report.summary(plan, drawn)}\nThe sets are in {out.destination}")
  if report.unfilled(plan, drawn).is_empty() { :filled } else { :unfilled }
}

fn main() -> u8 {
  options = cli.read<Options>("fairdraw") catch e { return cli.report(e) }
  exit = run(options) catch failure {
    return io.report(failure.exit.code, "fairdraw: {system.unquoted_line(failure.message)}")
  }

  exit.code
}
