// What the scenes share. A scene runs the real main against fake museums, on a simulated machine.
import server/scenarios { CommandResult, Peers, main_host, run_command, write_file }
import ../fake_museums { FakeMuseums, Item }
import ../main

with Peers = FakeMuseums {}

pub type Few = Int where 0 <= it <= 5

// ## Running the program

// Runs the scene on a machine that has two rosters, "class" and "pair".
pub fn with_museums(take in_cleveland: List<Item>, take in_chicago: List<Item>, scene: fn()) {
  Peers.cleveland = in_cleveland
  Peers.chicago = in_chicago
  variables = fake_museums.addresses()
  scenarios.run(
    main.main,
    autostart: false,
    settings: variables.map(variable => variable[..]),
    files: [("class", "Ann\nBo\nCy\n"), ("pair", "Ann\nBo\n")],
    scene,
  )
}

pub const early_prints = "--period 1400..1599 --medium print"

// Draws early prints into OUT/draw-SEED. Afterward, `Peers.images_asked` has only this run's calls.
pub fn draw_for(roster: Str, seed: u64, options: Str = "", out: Str = "out") -> CommandResult {
  Peers.images_asked = []
  run_command("{roster} {out} --seed {seed} {early_prints} {options}")
}

// Tries a roster and options without drawing, by using a seed whose draw is already there.
pub fn try_input(roster: Str, options: Str = "") -> CommandResult {
  write_file("sets/draw-3/report.txt", "Seed 3, 2 students\n")
  run_command("{roster} sets --seed 3 {options}")
}

pub fn copy_history(from: Str, to: Str) {
  write_file("{to}/history.json", text_in(from, "history.json"))
}

// ## Reading what it saved

// These are the folders of the roster "class".
pub const student_folders: List<Text> = ["01-ann", "02-bo", "03-cy"]

// Returns every file below the folder, by its path from there.
pub fn files_in(folder: Str) -> Map<Text, List<u8>> {
  main_host().edit_disk(disk => {
    var found = Map<Text, List<u8>>()
    for path, contents in disk.files {
      if path.strip_prefix("{folder}/") is some(rest) { found[rest] = contents }
    }

    found
  })
}

pub fn text_in(folder: Str, name: Str) -> Text {
  scenarios.read_file("{folder}/{name}") else panic("there's no such file")
}

// Returns the works in a draw's folder or a student's, such as "chicago-9", in order.
pub fn works_in(folder: Str) -> List<Text> {
  files_in(folder)
    .filter_map((path, _) => (try path.split('/').last()).strip_suffix(".jpg").map(it => copy it))
    .sorted()
}

// Returns what the images in a student's folder show.
pub fn images_of(draw: Str, student: Str) -> List<Text> {
  files_in("{draw}/{student}").filter_map((name, contents) => {
    if name.ends_with(".jpg") { contents[6..contents.size - 2].utf8_lossy() } else { none }
  })
}

// Returns each piece of the text that's between these marks.
pub fn between(text: Str, start: Str, end: Str) -> List<Text> {
  text.split_text(start).list()[1..].map(rest => copy rest.cut_text(end).0)
}

// ## Checking how it ended

// After `try_input`, input that's accepted gets as far as finding its seed taken.
pub fn check_accepted(tried: CommandResult) {
  expect tried.exit_code == 4 and tried.stdout == "" and tried.stderr.contains("draw-3")
}

pub fn check_refused(run: CommandResult, message: Str) {
  expect run.exit_code == 2 and run.stdout == "" and run.stderr.contains(message)
}

pub const cleveland_title = "The Cleveland Museum of Art"
pub const chicago_title = "The Art Institute of Chicago"

pub fn check_stopped(run: CommandResult, museum: Str, out: Str = "out") {
  expect run.exit_code == 3 and run.stdout == "" and files_in(out).is_empty()
  expect run.stderr.contains("fairdraw: {museum}: ")
}
