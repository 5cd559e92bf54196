// The options and the roster.
import server/scenarios { CommandResult, Peers, checkpoint, run_command, write_file }
import ../fake_museums { FakeMuseums, prints }
import ./helpers { check_accepted, check_refused, draw_for, text_in, try_input, with_museums }

with scenarios
with Peers = FakeMuseums {}

// ## Options

test "a mistake in the options or the roster is refused before any call" {
  with_museums([], [], () => {
    write_file("twice", "Ann\nann\n")
    write_file("blank", "\n")
    write_file("latin1", [0x52, 0xe9, 0x6d, 0x69])
    (arguments, message) = each(
      ("nowhere out", "no such file"),
      ("twice out", "line 2 of the roster repeats"),
      ("blank out", "the roster has no names"),
      ("latin1 out", "UTF-8"),
      ("class out --each 0", "--each"),
      ("class out --each 9223372036854775807", "--each is too large"),
      ("class out --medium opera", "--medium"),
      ("class out --period 1700..1600", "two years in order"),
      ("class out --period 1..9 --period 9..12", "the periods 1..9 and 9..12 overlap"),
      ("pair out --seed 1 --skip louvre-9", "--skip"),
      ("pair out --seed 1 --skip chicago-", "--skip"),
      ("pair out --seed 1 --skip chicago--9", "--skip"),
      ("pair out --seed 1 --skip cleveland-3 --skip 9", "--skip"),
      ("blank out --seed 1 --skip chicago-9", "roster"),
    )
    since = checkpoint()
    check_refused(run_command(arguments), message)
    expect since.outgoing_calls("GET").is_empty()
  })
}

test "the options are checked before the seed is found to be taken" {
  with_museums([], [], () => {
    check_refused(try_input("pair", "--period 1600..1700 --period 1700..1799"), "overlap")
    check_refused(try_input("pair", "--skip chicago-9223372036854775808"), "--skip")
    sound = "--period 1700..1799 --period=-500..1699 --medium sculpture --each 2"
    check_accepted(try_input("pair", sound))
  })
}

// ## Rosters

fn try_roster(roster: Str) -> CommandResult {
  write_file("class", roster)
  try_input("class")
}

test "a roster can't repeat a Turkish name in capitals, but its other accents still count" {
  with_museums([], [], () => {
    check_refused(try_roster("Işık Yılmaz\nIŞIK YILMAZ\n"), "repeats")
    check_refused(try_roster("Ali Demir\nBo\nALİ DEMİR\n"), "repeats")
    check_accepted(try_roster("Işık\nIsik\n"))
  })
}

test "a line with only a Braille blank, a NUL or a Ctrl-Z isn't a student" {
  with_museums([], [], () => {
    check_refused(try_roster("\u{2800}\n \0\n\u{1a}"), "names")
    check_accepted(try_roster("Ann\n\u{2800}\n\u{2800}\nBo\n"))
  })
}

test "a joiner at the end of a name doesn't make it another student's" {
  with_museums([], [], () => check_refused(try_roster("രാമന്\u{200d}\nരാമന്\n"), "repeats"))
}

test "a name keeps its last joiner or variation selector, on its page and in the report" {
  with_museums(prints("a", 10), [], () => {
    write_file("class", "രാമന്\u{200d}\n\u{2800}\n辻\u{e0100}\n")
    run = draw_for("class", 1)
    expect run.exit_code == 0 and run.stdout.starts_with("Seed 1, 2 students\n")
    for (name, folder) in [("രാമന്\u{200d}", "01-രാമന്"), ("辻\u{e0100}", "02-辻")] {
      expect text_in("out/draw-1/{folder}", "index.html").contains("<h1>Study set for {name}</h1>")
      expect text_in("out/draw-1", "report.txt").contains("\n{name}\n")
    }
  })
}
