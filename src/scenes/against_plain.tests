// Whole draws on generated collections, compared with src/plain_draw.tests.
import random
import server/scenarios { Peers, run_command, write_file }
import ../fake_museums { FakeMuseums, Item, prints }
import ../plain_draw { Card, Request, Shelf }
import ./helpers {
  between, check_stopped, chicago_title, cleveland_title, early_prints, files_in, text_in,
  with_museums,
}

with scenarios
with Peers = FakeMuseums {}

// ## Comparing a draw

fn image_file(card: Card) -> Text { "{card.museum}-{card.item.id}.jpg" }

fn check_folder(folder: Str, student: Str, hand: [Card], request: Request) {
  files = files_in(folder)
  expect files.size == hand.size + 1
  for card in hand {
    expect files.get(image_file(card)) == card.item.image.map(it => fake_museums.jpeg_of(it))
  }

  page = text_in(folder, "index.html")
  expect between(page, "Study set for ", "<").join("|") == "{student}|{student}"
  expect between(page, `<a href="./`, `"`) == hand.map(card => image_file(card))
  expect between(page, `<img src="./`, `"`) == hand.map(card => image_file(card))
  expect between(page, `<p class="category">`, "<") == hand.map(card => card.shelf.title())
  expect between(page, "<cite>", "<") == hand.map(card => copy card.item.title)
  expect between(page, "</a>, ", "<") == hand.map(card => card.item.credit_line())

  var notes = ""
  for shelf in request.shelves {
    share = hand.count(card => card.shelf == shelf)
    if share == request.per_student { continue }
    notes.add("<p>{shelf.title()} ran short, so you have {share} of {request.per_student}.</p>\n")
  }

  expect page.contains("<footer>\n{notes}<p>The museums offer")
}

// Runs the request, whose categories are given by `options`, and compares all that it leaves in
// `out`. Returns the hands, or none if the draw stopped.
pub fn run_against_plain(out: Str, request: Request, options: Str) -> List<List<Card>>? {
  write_file("class", request.students.join("\n"))
  run = run_command("class {out} --seed {request.seed} --each {request.per_student} {options}")
  expected = plain_draw.draw(Peers.cleveland, Peers.chicago, request) catch stop {
    check_stopped(run, if stop.museum == "chicago" { chicago_title } else { cleveland_title }, out)
    expect run.stderr.contains(stop.reason)
    return none
  }

  saved = "{out}/draw-{request.seed}"
  expect run.stdout == "{expected.summary}\nThe sets are in {saved}\n"
  expect run.exit_code == if expected.is_short { 1 } else { 0 }
  expect text_in(saved, "report.txt") == expected.report
  expect files_in(out).size == 2 + expected.hands.sum(hand => hand.size + 1)
  for seat, student in request.students {
    folder = "{saved}/0{seat + 1}-{student.lower_ascii()}"
    check_folder(folder, student, expected.hands[seat], request)
  }

  expected.hands
}

pub fn check_against_plain(
  in_cleveland: List<Item>,
  in_chicago: List<Item>,
  request: Request,
  options: Str,
) {
  with_museums(in_cleveland, in_chicago, () => { _ = run_against_plain("out", request, options) })
}

// ## Generating one

// Returns a credit line in mixed case, which may have a copyright notice or just a part of one.
fn odd_credit(edit rng: random.Rng) -> Text {
  parts = ["©", "copyright", "all rights reserved", "copy", "right", "all rights", "gift", " ", "é"]
  var credit = ""
  for _ in 0..2 {
    for char in parts[rng.below(parts.size)].chars {
      credit.add(if rng.below(2) == 0 { "{char}".upper_ascii() } else { "{char}" })
    }
  }

  if credit.trim() == credit { credit } else { "({credit})" }
}

// Returns works that are often flawed, at the edge of a period, or copies of one another.
fn jumble(edit rng: random.Rng, size: Size) -> List<Item> {
  List.filled_by(size, id => Item {
    id,
    title: match rng.below(8) {
      0 => "Untitled"
      1 => "STUDY {rng.below(30)}"
      else => "Study {rng.below(30)}"
    },
    artist: ["Ada Quill", "Bo Reed"][rng.below(2)],
    kind: ["Drawing", "Print"][rng.below(2)],
    year: [1499, 1500, 1550, 1599, 1600, 1650, 1699, 1700][rng.below(8)],
    is_free: rng.below(10) > 0,
    notice: if rng.below(10) == 0 { "© The Estate" } else { none },
    credit: if rng.below(4) == 0 { odd_credit(edit rng) } else { none },
    image: match rng.below(12) {
      0 => none
      1 => "gone"
      else => "i{rng.below(100)}"
    },
  })
}

// Returns a jumble in which few works can be used.
pub fn wreck(edit rng: random.Rng) -> List<Item> {
  (size, rarity) = (rng.below(160), 2 + rng.below(30))
  var items = jumble(edit rng, size)
  for edit item in items {
    if rng.below(rarity) == 0 { continue }
    if rng.below(2) == 0 { item.is_free = false } else { item.image = none }
  }

  items
}

fn some_students(edit rng: random.Rng) -> List<Text> {
  var names: List<Text> = ["Di", "Ann", "Cy", "Bo"]
  rng.shuffle(edit names)
  names.truncate(1 + rng.below(4))
  if rng.below(2) == 0 { names.map(name => name.upper_ascii()) } else { names }
}

pub const four_shelves: List<Shelf> = [
  Shelf { kind: "Drawing", first: 1500, last: 1599 },
  Shelf { kind: "Print", first: 1500, last: 1599 },
  Shelf { kind: "Drawing", first: 1600, last: 1699 },
  Shelf { kind: "Print", first: 1600, last: 1699 },
]

pub const four_shelves_options =
  "--period 1500..1599 --period 1600..1699 --medium drawing --medium print"

// ## The comparisons

test "the folders, the pages and the report are those of a plain draw" (seed: u64, world: Int) {
  set_time_limit(120s)
  var rng = random.new(world)
  (cleveland_size, chicago_size) = (rng.below(60), rng.below(60))
  var in_cleveland = jumble(edit rng, cleveland_size)
  in_chicago = jumble(edit rng, chicago_size)

  // One record is listed twice, in two searches or now and then in one.
  if in_cleveland.first() is some(item) {
    kind = if (item.kind == "Print") == (rng.below(5) == 0) { "Print" } else { "Drawing" }
    in_cleveland.push(Item { ..item, kind, title: "Again", image: "again" })
  }

  roster: List<Text> = ["Di", "Ann", "Cy", "Bo"]
  students = copy roster[..1 + rng.below(4)]
  request = Request { seed, students, per_student: 1 + rng.below(3), shelves: four_shelves }
  var options = ["--period 1500..1599", "--period 1600..1699", "--medium drawing", "--medium print"]
  rng.shuffle(edit options)
  check_against_plain(in_cleveland, in_chicago, request, options.join(" "))
}

test "a position past Chicago's limit on results has the work that a plain draw finds there" {
  set_time_limit(120s)
  spread = prints("b", 2500).map(item => Item { ..item, id: item.id * item.id })
  shelves: List<Shelf> = [Shelf { kind: "Print", first: 1400, last: 1599 }]
  request = Request { seed: 5, students: ["Ann", "Bo"], per_student: 15, shelves }
  check_against_plain(prints("a", 1010), spread, request, early_prints)

  // Nothing was rejected, so the images show every position that was drawn.
  expect Peers.pages_sent.all(page => page.any(item => Peers.images_sent.has(item.image else "")))
  titles = Peers.pages_sent.flat_map(page => page.map(item => copy item.title))
  expect Set.of(titles).size == titles.size
}

test "a draw that skips any works is a plain draw that skips them" (seed: u64, world: Int) {
  set_time_limit(120s)
  var rng = random.new(world)
  in_cleveland = wreck(edit rng)
  in_chicago = jumble(edit rng, 60)
  var request = Request { seed, students: ["Ann", "Bo"], per_student: 3, shelves: four_shelves }
  var options = copy four_shelves_options
  for _ in 0..rng.below(60) {
    (museum, number) = (["cleveland", "chicago"][rng.below(2)], rng.below(70))
    request.skips.push((museum, number))
    options.add(" --skip {museum}-{number}")
  }

  check_against_plain(in_cleveland, in_chicago, request, options)
}

test "draws that follow any others, for any rosters and categories, are plain draws" (world: Int) {
  set_time_limit(120s)
  var rng = random.new(world)
  var weeks = List<Request>()  // Each one's earlier draws include itself.
  with_museums([], [], () => {
    for week in 0..4 {
      // The records keep their numbers, but may get other titles and images.
      if week == 0 or rng.below(4) == 0 {
        Peers.cleveland = jumble(edit rng, 20)
        Peers.chicago = jumble(edit rng, 20)
      }

      shelves = four_shelves[2 * rng.below(2)..][..2]
      students = some_students(edit rng)
      var request = Request {
        seed: u64(8 + rng.below(4)),
        students,
        per_student: 1 + rng.below(2),
        shelves,
      }

      var options = "--medium drawing --medium print --period {shelves[0].first}..{shelves[0].last}"
      for _ in 0..rng.below(week + 1) {
        at = rng.below(week)
        request.earlier_seeds += weeks[at].earlier_seeds
        request.earlier_cards += weeks[at].earlier_cards
        options.add(" --after week{at}/draw-{weeks[at].seed}")
      }

      hands = run_against_plain("week{week}", request, options) else panic("too few works to stop")
      request.earlier_seeds.push(request.seed)
      for seat, hand in hands {
        for card in hand { request.earlier_cards.push((students[seat], card)) }
      }

      weeks.push(request)
    }
  })
}
