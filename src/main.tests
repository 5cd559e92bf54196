// These tests run the real main against fake museums, on a simulated machine.
import json
import random
import unicode
import server/scenarios {
  CommandResult, Peers, checkpoint, main_host, max_per_minute, peer_address, run_command, set_peer,
  write_file,
}
import ./fake_museums { FakeMuseums, Item, prints }
import ./scenes/helpers {
  Few, between, check_accepted, check_refused, copy_history, draw_for, early_prints, files_in,
  images_of, student_folders, text_in, try_input, with_museums, works_in,
}

with scenarios
with Peers = FakeMuseums {}

test "a few pages are enough for a large collection" {
  with_museums(prints("a", 3000), prints("b", 3000), () => {
    run = draw_for("class", 1)
    expect run.exit_code == 0 and run.stdout.contains("3 of 3, drawn from 6,000 listed\n")

    // That's a page for each pick, and one record with each count.
    expect Peers.records_sent <= 3 * 20 + 5 and Peers.images_sent.size == 3
  })
}

test "each student gets a folder with a page and its images" {
  with_museums(prints("a", 2), prints("b", 1, first_id: 50), () => {
    run = draw_for("class", 1)
    expect run.exit_code == 0
    expect run.stdout.ends_with("\nEvery category is filled.\n\nThe sets are in out/draw-1\n")

    files = files_in("out/draw-1")
    expect files.size == 8 and files_in("out").size == 8
    for (name, image, title) in [
      ("cleveland-1", "a0", "a 0"),
      ("cleveland-2", "a1", "a 1"),
      ("chicago-50", "b0", "b 0"),
    ] {
      owners = ["01-ann", "02-bo", "03-cy"].filter(folder => files.has("{folder}/{name}.jpg"))
      expect owners.size == 1
      expect files["{owners[0]}/{name}.jpg"] == fake_museums.jpeg_of(image)
      expect files["{owners[0]}/index.html"].contains("{name}.jpg\" alt=\"{title}\"")
      expect files["report.txt"].lower_ascii()
        .contains("\n{owners[0][3..]}\n  prints, 1400 to 1599: {title} [")
    }
  })
}

test "every part of a caption and a credit gets from the museum to the page" {
  with_museums(prints("a", 1), prints("b", 1, first_id: 50), () => {
    write_file("class", "Ann\n")
    expect draw_for("class", 1, "--each 2").exit_code == 0
    page = text_in("out/draw-1", "01-ann/index.html")
    expect page.contains("""
      <p><cite>a 0</cite>, c. 1500</p>
      <p>after Ada Quill</p>
      <p>Print on paper</p>
      <p class="credit"><a href='https://clevelandart.org/art/1'>The Cleveland Museum of Art</a>, Gift 1</p>
      """)
    expect page.contains("""
      <p><cite>b 0</cite>, c. 1500</p>
      <p>Ada Quill, Dutch</p>
      <p>Print on paper</p>
      <p class="credit"><a href='https://www.artic.edu/artworks/50'>The Art Institute of Chicago</a>, Gift 50</p>
      """)
  })
}

test "a mirror of Cleveland's images is used, whichever of the two hosts a record names" {
  with_museums(prints("a", 3), [], () => {
    Peers.image_host =
      each("https://openaccess-cdn.clevelandart.org", peer_address("cleveland-images"))
    run = draw_for("class", 1)
    expect run.stdout.contains("3 of 3, drawn from 3 listed\n") and Peers.images_sent.size == 3
  })
}

// ## The rules, seen from outside

type Flaw = sound | unclear | no_image | image_gone
type Stock = List<Stocked> where it.size <= 30

// Works with the same `subject` and kind are copies of each other, by their titles or their images.
data Stocked { subject: Few, is_drawing: Bool, is_in_chicago: Bool, flaw: Flaw }

fn Stocked.key(self) -> Text { "{if @is_drawing { "d" } else { "p" }}{@subject}" }

// An image is named for its key, and then for its flaw or its record, unless copies share one.
fn Stocked.item(self, id: Int) -> Item {
  shares_image = @subject % 2 == 0
  Item {
    id,
    title: if shares_image { "Study {id}" } else { @key() },
    kind: if @is_drawing { "Drawing" } else { "Print" },
    is_free: @flaw != :unclear,
    image: match @flaw {
      :sound => if shares_image { @key() } else { "{@key()}-{id}" }
      :unclear => "unclear"
      :no_image => none
      :image_gone => "gone"
    },
  }
}

test "any collections give distinct, reusable and even sets, as full as they can be" (
  stock: Stock,
  seed: u64,
  wants_two: Bool,
) {
  var in_cleveland = List<Item>(), in_chicago = List<Item>()
  for id, stocked in stock {
    edit museum = if stocked.is_in_chicago { in_chicago } else { in_cleveland }
    museum.push(stocked.item(id))
  }

  per_student = if wants_two { 2 } else { 1 }
  with_museums(in_cleveland, in_chicago, () => {
    run = draw_for("class", seed, "--each {per_student} --medium drawing")
    hands = student_folders.map(folder => images_of("out/draw-{seed}", folder))
    dealt = hands.flat_map(hand => hand.map(image => copy image[..2]))
    usable = Set.of(stock.filter(it => it.flaw == :sound).map(it => it.key()))
    expect Set.of(dealt).size == dealt.size and dealt.all(key => usable.has(key))

    var is_short = false
    for (kind, title) in [("d", "Drawings"), ("p", "Prints")] {
      missing = max(3 * per_student - usable.count(key => key.starts_with(kind)), 0)
      shares = hands.map(hand => hand.count(image => image.starts_with(kind)))
      expect shares.sum() == 3 * per_student - missing
      expect shares.all(a => shares.all(b => a <= b + 1))
      expect run.stdout.contains("  {title}, 1400 to 1599: {missing} short") == (missing > 0)
      if missing > 0 { is_short = true }
    }

    expect hands.all(a => hands.all(b => a.size <= b.size + 1))
    expect run.exit_code == if is_short { 1 } else { 0 }
  })
}

// Returns a work of every kind for each year. Its image shows its prefix, its kind and its year.
fn every_kind(prefix: Str, years: [Int]) -> List<Item> {
  var items = List<Item>()
  for kind in ["Drawing", "Painting", "Print", "Photograph", "Sculpture", "Textile", "Other"] {
    for year in years {
      title = "{prefix}{kind}{year}"
      items.push(Item { id: items.size, title, kind, year, image: title })
    }
  }

  items
}

test "a category has its own medium from both museums, from its first year to its last" {
  kind = each("Drawing", "Painting", "Print", "Photograph", "Sculpture")
  (first, last) = each((1600, 1799), (-500, -401))
  years = [first - 2, first - 1, first, last, last + 1, last + 2]
  Peers.includes_bounds = each(true, false)
  with_museums(every_kind("a", years), every_kind("b", years), () => {
    write_file("class", "Ann\n")
    run = run_command(
      "class out --seed 1 --each 9 --period {first}..{last} --medium {kind.lower_ascii()}"
    )
    expect run.exit_code == 1 and run.stdout.contains("\n{kind}s, ")
    expect images_of("out/draw-1", "01-ann").sorted()
      == ["a{kind}{first}", "a{kind}{last}", "b{kind}{first}", "b{kind}{last}"].sorted()
  })
}

test "the same seed gives the same files on a bad network, and another seed gives others" {
  with_museums(prints("a", 60), prints("b", 60), () => {
    options = "--each 2"  // That's enough to reach both museums' images.
    expect draw_for("class", 7, options, out: "calm").exit_code == 0
    expect draw_for("class", 8, options, out: "other").exit_code == 0
    expect images_of("other/draw-8", "01-ann") != images_of("calm/draw-7", "01-ann")

    for peer in fake_museums.peers { set_peer(peer, :flaky(20)) }
    reordered = "class rough {options} {early_prints} --seed 7"
    expect run_command(reordered).exit_code == 0
    expect files_in("rough") == files_in("calm")
  })
}

test "a draw with no seed says which one repeats it" {
  with_museums(prints("a", 60), [], () => {
    (first_line, _) = run_command("class first {early_prints}").stderr.cut('\n')
    expect not run_command("class second {early_prints}").stderr.starts_with("{first_line}\n")
    seed = first_line.trim_prefix("Seed ").to_u64() else panic("no seed was printed")
    expect draw_for("class", seed, out: "again").exit_code == 0
    expect files_in("again") == files_in("first")
  })
}

test "picks are spread over both collections, within Chicago's limits on results and calls" {
  set_time_limit(120s)
  with_museums(prints("a", 1200), prints("b", 2400), () => {
    since = checkpoint()
    expect draw_for("class", 3, "--each 60").exit_code == 0

    // Each run of 600 works should have 30 picks, give or take three standard deviations.
    var counts = Map<(u8, Int), Int>()
    for image in Peers.images_sent {
      counts.increment((image[0], (image[1..].to_int() else panic("no number")) / 600))
    }

    expect counts.size == 6 and counts.all((_, count) => 15 <= count <= 45)
    searches = since.outgoing_calls("GET /artworks/search")
    expect searches.size > 60 and max_per_minute(searches) <= 60
    expect Peers.records_sent <= 3600 + 5
    images = since.outgoing_calls("GET").filter(call => call.peer == "chicago-images")
    expect images.size > 60 and max_per_minute(images) <= 60
  })
}

test "the first student on the roster isn't favored when a category is short" {
  with_museums(prints("a", 1), [], () => {
    var winners = Set<Text>()
    for seed in 0..12 {
      expect draw_for("class", u64(seed)).exit_code == 1
      winners.extend(student_folders.filter(it => not images_of("out/draw-{seed}", it).is_empty()))
    }

    expect winners.size == 3
  })
}

// ## Failures

test "a title or a name can't add a line to the report" {
  with_museums([Item { id: 1, title: "Hare\nBo\u{1b}[2J", image: "hare" }], [], () => {
    write_file("class", "Ann\u{1b}[2J\n")
    expect draw_for("class", 1).exit_code == 0
    text = text_in("out/draw-1", "report.txt")
    expect not text.contains("\nBo") and not text.contains("\u{1b}")
  })
}

// ## Following earlier draws

test "a draw saves who was dealt what beside its report" {
  with_museums(prints("a", 1), [], () => {
    write_file("class", "Ann\n")
    expect draw_for("class", 7).exit_code == 0
    expect text_in("out/draw-7", "history.json")
      == `{"stet_version":2,"draw":{"seed":7,`
        + `"works":[{"alias":"14075683904660003280","museum":"cleveland","id":1,`
        + `"artist":"Ada Quill","title":"a 0",`
        + `"image_hash":"b277dbe568e8b481414e4372153176f6f4f608e40bc704811a52622413892e36"}]},`
        + `"followed":[]}`
  })
}

test "the summary names each followed seed once, in numerical order, after any skips" {
  with_museums([], [], () => {
    expect draw_for("pair", 10, out: "a").exit_code == 1
    expect draw_for("pair", 18446744073709551615, "--after a/draw-10", out: "a").exit_code == 1

    Peers.cleveland = prints("a", 9)
    expect draw_for("pair", 10, out: "b").exit_code == 0
    expect draw_for("pair", 9, "--after b/draw-10", out: "b").exit_code == 0

    run = draw_for(
      "pair",
      1,
      "--after a/draw-18446744073709551615 --after b/draw-9/ --skip chicago-1",
    )
    heading = """
      Seed 1, 2 students
      Skipping chicago-1
      After draw-9, draw-10, draw-18446744073709551615

      Prints
      """
    expect run.stdout.starts_with(heading)
    expect text_in("out/draw-1", "report.txt").starts_with(heading)
  })
}

test "a draw whose history can't be used is refused, before any call and before OUT is touched" {
  no_history =
    "it has no history.json, so it isn't a draw's folder, or was saved before draws kept a history"
  cut_short = "its history.json is cut short"
  not_history = "its history.json is damaged, or isn't a draw's history"
  (folder, path, contents, reason) = each(
    ("sets/draw-41", "unrelated", "", "there's no such folder"),
    ("sets/draw-1", "sets/draw-1/report.txt", "Seed 1, 2 students\n", no_history),
    ("last-week", "last-week/history.json", "", cut_short),
    ("last-week", "last-week/history.json", `{"dr`, cut_short),
    ("last-week", "last-week/history.json", "\{}\n", not_history),
    ("last week", "last week/history.json", "Seed 1, 2 students\n", not_history),
    ("last-week", "sets/draw-2/report.txt", "Seed 2, 2 students\n", "there's no such folder"),
    ("last-week", "last-week/history.json/inner", "", "its history.json can't be read"),
    ("last-week", "last-week", "", "it's a file, and not a draw's folder"),
  )
  with_museums(prints("a", 9), [], () => {
    expect draw_for("pair", 1).exit_code == 0
    write_file(path, contents)
    (before, since) = (files_in("sets"), checkpoint())
    run = run_command("pair sets --seed 2 {each("", "--after out/draw-1")} --after '{folder}'")
    expect run.exit_code == 2 and run.stdout == ""
    expect run.stderr == "fairdraw: can't follow {folder}: {reason}\n"
    expect since.outgoing_calls("GET").is_empty() and files_in("sets") == before
    expect main_host().edit_disk(disk => disk.is_folder("sets")) == path.starts_with("sets/")
  })
}

const owl_history: Text = `{"stet_version":2,"draw":{"seed":2,"works":[`
  + `{"alias":"15950995099209361306","museum":"chicago","id":9,"artist":"Ada Quill","title":"Owl",`
  + `"image_hash":"10f7127b980b0b06ef157749f8a02cca1c606d22642729dcb2d24dbbf2bf30df"}]},`
  + `"followed":[{"seed":1,"works":[]}]}`

fn try_history(contents: Str, options: Str = "--after last-week") -> CommandResult {
  write_file("last-week/history.json", contents)
  try_input("pair", options)
}

test "a history is accepted, but not with a later version, or a name in an alias's place" {
  with_museums([], [], () => {
    check_accepted(try_history(owl_history))
    check_refused(try_history(owl_history.replace(`version":2`, `version":3`)), "damaged")
    check_refused(try_history(owl_history.replace("15950995099209361306", "Ann")), "damaged")
  })
}

test "a history can't be named in place of its folder" {
  with_museums([], [], () => {
    check_refused(try_history(owl_history, "--after last-week/history.json"), "folder")
  })
}

test "if several histories can't be used, the first is reported" {
  with_museums([], [], () => {
    write_file("other-class/history.json", `{"stet_version":2,"draw":{"seed":2,"work`)
    check_refused(try_history("\{}\n", "--after other-class --after last-week"), "other-class")
  })
}

test "last week's history is enough, wherever it's kept" {
  with_museums(prints("a", 5), [], () => {
    expect draw_for("pair", 1).exit_code == 0
    second = draw_for("pair", 2, "--after out/draw-1")
    expect second.exit_code == 0 and second.stdout.lines()[1] == "After draw-1"
    dealt = Set.of(works_in("out"))
    expect dealt.size == 4

    copy_history("out/draw-2", "last-week")
    main_host().edit_disk(disk => disk.files.retain((path, _) => not path.starts_with("out/")))
    third = draw_for("pair", 3, "--after last-week")
    expect third.exit_code == 1 and Peers.images_asked.size == 1
    expect third.stdout.starts_with("""
      Seed 3, 2 students
      After draw-1, draw-2

      Prints, 1400 to 1599: 1 of 2, drawn from 5 listed (rejected: 4 dealt before)

      """)
    expect not dealt.has(works_in("out/draw-3")[0])
  })
}

test "the other museum's copies of a work that was dealt before are rejected" {
  with_museums(prints("a", 2), [], () => {
    expect draw_for("pair", 1).exit_code == 0
    Peers.chicago = [
      Item { id: 7, title: "a 0", image: "seven" },
      Item { id: 8, title: "Eight", image: "a1" },
      Item { id: 9, title: "Nine", image: "nine" },
    ]
    run = draw_for("pair", 2, "--after out/draw-1 --skip cleveland-1")
    expect run.stdout.starts_with("""
      Seed 2, 2 students
      Skipping cleveland-1
      After draw-1

      Prints, 1400 to 1599: 1 of 2, drawn from 5 listed (rejected: 3 dealt before, 1 skipped)

      """)
    expect works_in("out/draw-2") == ["chicago-9"] and Peers.images_asked.sorted() == ["a1", "nine"]
  })
}

test "followed draws may share works, and their skips aren't handed on" {
  with_museums(prints("a", 3), [], () => {
    for seed in [u64(10), 9] {
      expect draw_for("pair", seed, "--skip cleveland-3").exit_code == 0
      expect works_in("out/draw-{seed}") == ["cleveland-1", "cleveland-2"]
    }

    run = draw_for("pair", 11, "--after out/draw-10 --after out/draw-9")
    expect run.stdout.lines()[1] == "After draw-9, draw-10"
    expect run.stdout.contains("1 of 2, drawn from 3 listed (rejected: 2 dealt before)")
    expect works_in("out/draw-11") == ["cleveland-3"]
  })
}

test "those who had nothing get the next works, wherever they now are in the roster" (
  first: u64,
  second: u64,
) {
  with_museums(prints("a", 1), [], () => {
    expect draw_for("class", first).exit_code == 1
    Peers.cleveland = prints("a", 2) + [Item { id: 3, title: "Owl", kind: "Drawing", image: "owl" }]
    write_file("class", "CY\nann\nBo\n")
    options = "--medium drawing --after out/draw-{first}"
    expect draw_for("class", second, options, out: "next").exit_code == 1
    for (was, is_now) in [("01-ann", "02-ann"), ("02-bo", "03-bo"), ("03-cy", "01-cy")] {
      expect works_in("out/draw-{first}/{was}").size + works_in("next/draw-{second}/{is_now}").size
        == 1
    }
  })
}

test "a late student is drawn for alone, and the others stay in the history" (seed: u64) {
  with_museums(prints("a", 6), [], () => {
    expect draw_for("pair", 1, "--each 2").exit_code == 0
    first = files_in("out/draw-1")
    write_file("late", "Cy\n")
    expect draw_for("late", 2, "--after out/draw-1").exit_code == 0
    expect files_in("out/draw-1") == first and Set.of(works_in("out")).size == 5

    expect draw_for("class", seed, "--after out/draw-2", out: "next").exit_code == 1
    expect Set.of(works_in("out") + works_in("next/draw-{seed}/03-cy")).size == 6

    copy_history("out/draw-2", "spare")
    after_all = "--after out/draw-2 --after out/draw-1 --after spare"
    expect draw_for("class", seed, after_all, out: "again").exit_code == 1
    expect files_in("again") == files_in("next")
  })
}

// How many prints and drawings the museum gains before each week's draw.
type Gains = List<(Few, Few)> where it.size <= 6

// Writes each letter in either case, by English rules or by Turkish ones.
fn recased(text: Str, edit rng: random.Rng) -> Text {
  text.char_list()
    .map(char => match char {
      'i' => ["i", "I", "ı", "İ"][rng.below(4)]
      else => "{if rng.below(2) == 0 { unicode.upper_char(char) } else { char }}"
    })
    .join("")
}

test "through a term of shortages, no work repeats and no student falls two behind" (
  gains: Gains,
  world: Int,
) {
  set_time_limit(120s)
  var rng = random.new(world), totals = [0, 0, 0], after = "", dealt = Set<Text>()
  with_museums([], [], () => {
    for week, (new_prints, new_drawings) in gains {
      drawings =
        prints("d{week}-", new_drawings, 10 * week + 5).map(it => Item { ..it, kind: "Drawing" })
      Peers.cleveland += prints("p{week}-", new_prints, 10 * week) + drawings
      seed = u64(10 * rng.below(1000) + week)
      write_file("class", recased("işik yilmaz\nali demir\nbo\n", edit rng))
      expect draw_for("class", seed, "--medium drawing {after}").exit_code <= 1
      after = "--after out/draw-{seed}"

      folders = ["01-isik-yilmaz", "02-ali-demir", "03-bo"]
      hands = folders.map(folder => images_of("out/draw-{seed}", folder))
      expect hands.sum(hand => hand.size) == works_in("out/draw-{seed}").size
      for seat, hand in hands {
        totals[seat] += hand.size
        for image in hand { expect dealt.add(image) }
      }

      expect totals.all(a => totals.all(b => a <= b + 1))
      for kind in ["d", "p"] {
        shares = hands.map(hand => hand.count(image => image.starts_with(kind)))
        expect shares.all(a => shares.all(b => a <= b + 1))
      }
    }
  })
}

// ## Histories that have names

// These are two draws as the program saved them before it had aliases.
const named_draw_1: Text = `{"seed":1,"works":[`
  + `{"student":"Zelda Quimby","museum":"cleveland","id":4,`
  + `"artist":"Ada Quill","title":"Study cleveland 4",`
  + `"image_hash":"c3d5947b76a8617e38c58e418a966fc51ef5f9861e0b86f0eb9a749a0c486012"},`
  + `{"student":"Yusuf Okonkwo","museum":"cleveland","id":2,`
  + `"artist":"Ada Quill","title":"Study cleveland 2",`
  + `"image_hash":"044e3b6c3b1bd0d42ea70028c38214b69ceeb8cdf2aa7902587e3fa567dd0bd2"}]}`

const named_draw_2: Text = `{"seed":2,"works":[`
  + `{"student":"Zoë Wojcik","museum":"cleveland","id":3,`
  + `"artist":"Ada Quill","title":"Study cleveland 3",`
  + `"image_hash":"829ffbf42b46f51d7dc92213a70f6d41a699a104f3833aecf27be61c678df923"}]}`

fn write_named_histories() {
  write_file("first-week/history.json", `{"draw":` + named_draw_1 + `,"followed":[]}`)
  write_file(
    "last-week/history.json",
    `{"draw":` + named_draw_2 + `,"followed":[` + named_draw_1 + "]}",
  )
  write_file("three", "Zelda Quimby\nYusuf Okonkwo\nZoë Wojcik\n")
}

test "histories with names are accepted, so a draw gets as far as finding its seed taken" {
  with_museums([], [], () => {
    write_named_histories()
    write_file("empty/history.json", `{"draw":{"seed":1,"works":[]},"followed":[]}`)
    followed = each("last-week", "last-week --after first-week", "empty")
    check_accepted(try_input("pair", "--after {followed}"))
  })
}

test "a damaged history with names is refused, and none of them is quoted" {
  not_history = "is damaged, or isn't a draw's history"
  with_museums([], [], () => {
    write_named_histories()
    whole = text_in("first-week", "history.json")
    cases: List<(Text, Text)> = [
      (`{"draw":{"seed":1,"works":[{"student":"Zelda Quimby",`, "is cut short"),
      (whole.replace(`"cleveland"`, `"louvre"`), not_history),
      (whole.replace(`"cleveland"`, `"Zelda Quimby"`), not_history),
      (whole.replace(`"student"`, `"Zelda Quimby"`), not_history),
    ]
    (contents, reason) = each(cases)
    write_file("other-class/history.json", contents)
    run = try_input("pair", "{each("", "--after last-week")} --after other-class")
    expect run.exit_code == 2 and run.stdout == ""
    expect run.stderr == "fairdraw: can't follow other-class: its history.json {reason}\n"
  })
}

test "a history with names counts toward turns, in the next draw and the one after" (seed: u64) {
  with_museums(prints("a", 4, first_id: 2), [], () => {
    write_named_histories()
    write_file("class", "ZOE\u{308} WOJCIK\nAnn\nyusuf okonkwo\n")
    expect draw_for("class", seed, "--after last-week").exit_code == 1
    expect works_in("out/draw-{seed}/02-ann") == ["cleveland-5"]

    // Zelda missed that draw, so her work was handed on without her name in its roster.
    Peers.cleveland = prints("a", 5, first_id: 2)
    write_file("class", "Zelda Quimby\nAnn\nBo\nZoë Wojcik\n")
    expect draw_for("class", seed +% 1, "--after out/draw-{seed}", out: "next").exit_code == 1
    expect works_in("next/draw-{seed +% 1}/03-bo") == ["cleveland-6"]

    // To name the older histories too changes nothing.
    after_all = "--after first-week --after out/draw-{seed} --after last-week"
    expect draw_for("class", seed +% 1, after_all, out: "again").exit_code == 1
    expect files_in("again") == files_in("next")
  })
}

// ## Keeping names out of the history

const name_parts: List<Text> = ["zelda", "quimby", "yusuf", "okonkwo", "zoë", "wojcik"]

fn names_in(contents: [u8]) -> List<Text> {
  name_parts.filter(part => contents.lower_ascii().contains(part))
}

test "a history names nobody, and is all that another teacher needs" {
  with_museums(prints("a", 6), [], () => {
    write_file("hers", "Zelda Quimby\nYusuf Okonkwo\n")
    expect draw_for("hers", 1).exit_code == 0
    first = files_in("out/draw-1")
    expect names_in(first["history.json"]).is_empty()
    expect names_in(first["report.txt"]) == ["zelda", "quimby", "yusuf", "okonkwo"]
    expect names_in(first["01-zelda-quimby/index.html"]) == ["zelda", "quimby"]
    expect names_in(first["02-yusuf-okonkwo/index.html"]) == ["yusuf", "okonkwo"]

    copy_history("out/draw-1", "other-class")
    write_file("his", "Zoë Wojcik\n")
    run = draw_for("his", 2, "--each 5 --after other-class")
    expect run.exit_code == 1 and run.stdout.lines()[1] == "After draw-1"
    expect run.stdout.contains("4 of 5, drawn from 6 listed (rejected: 2 dealt before)")
    second = files_in("out/draw-2")
    expect second.has("history.json") and second.has("report.txt")
    for path, contents in second {
      keeps_names = path is "report.txt" | "01-zoe-wojcik/index.html"
      expect names_in(contents).join(" ") == if keeps_names { "zoë wojcik" } else { "" }
    }
  })
}

test "a history with names is handed on without them" {
  with_museums(prints("a", 9, first_id: 2), [], () => {
    write_named_histories()
    before = files_in("last-week")
    third = draw_for("three", 3, "--each 2 --after last-week")
    expect third.exit_code == 0 and third.stdout.lines()[1] == "After draw-1, draw-2"
    expect works_in("out/draw-3") == [10, 5, 6, 7, 8, 9].map(id => "cleveland-{id}")
    expect names_in(text_in("out/draw-3", "history.json")).is_empty()
    expect files_in("last-week") == before

    fourth = draw_for("three", 4, "--after out/draw-3")
    expect fourth.exit_code == 1 and fourth.stdout.lines()[1] == "After draw-1, draw-2, draw-3"
    expect fourth.stdout.contains("0 of 3, drawn from 9 listed (rejected: 9 dealt before)")
  })
}

test "an artist and a title stay in the history, even if students have those names" {
  with_museums([Item { id: 1, title: "Judith", image: "judith" }], [], () => {
    write_file("pair", "Ada Quill\nJudith\n")
    expect draw_for("pair", 1).exit_code == 1
    Peers.chicago = [Item { id: 7, title: "Judith", image: "seven" }]
    expect draw_for("pair", 2, "--after out/draw-1").stdout.contains("(rejected: 2 dealt before)")
  })
}

fn without_aliases(saved: Str) -> Text {
  saved.split_text(`"alias":"`).map(part => part.trim_chars(ascii_set("0123456789"))).join("")
}

fn check_only_digits_differ(new: Str, left: Str) {
  with_museums(prints("a", 9), [], () => {
    write_named_histories()
    expect draw_for("pair", 3, "--after last-week").exit_code == 0

    renamed = text_in("last-week", "history.json").replace(`"Zelda Quimby"`, json.quote(left))
    write_file("renamed/history.json", renamed)
    write_file("pair", "A{new.replace("\n", "").replace("\r", "")}\nBo\n")
    expect draw_for("pair", 3, "--after renamed", out: "next").exit_code == 0
    expect without_aliases(text_in("next/draw-3", "history.json"))
      == without_aliases(text_in("out/draw-3", "history.json"))
  })
}

test "whatever the students are called, only the aliases' digits differ" (new: Text, left: Text) {
  check_only_digits_differ(new, left)
}

test "a history doesn't show whose name has a Turkish I" { check_only_digits_differ("lİ", "Işık") }

// ## Spellings of a name

// Has only the print that week 20 deals, and the three that week 2 does.
fn with_four_prints(scene: fn()) {
  with_museums(prints("a", 3) + [Item { id: 4, title: "Owl", year: 1700, image: "owl" }], [], scene)
}

// Gives this student two prints, and Bo one, in FOLDER/draw-2.
fn draw_week_2(student: Str, folder: Str) {
  write_file("class", "{student}\nBo\n")
  expect draw_for("class", 2, "--each 2", out: folder).exit_code == 1
  expect works_in("{folder}/draw-2").size == 3 and works_in("{folder}/draw-2/02-bo").size == 1
}

fn check_bo_is_next(student: Str, followed: Str) {
  write_file("class", "{student}\nBo\n")
  run = run_command("class next --seed 20 --medium print --period 1600..1799 --after {followed}")
  expect run.exit_code == 1 and works_in("next/draw-20/02-bo") == ["cleveland-4"]
}

test "a student with a Turkish name keeps her works when it's typed in capitals" {
  (was, is_now) = each(("Işık Yılmaz", "IŞIK YILMAZ"), ("Ali Demir", "ALİ DEMİR"))
  with_four_prints(() => {
    draw_week_2(was, "out")
    check_bo_is_next(is_now, "out/draw-2")
  })
}

// Puts Işık Yılmaz's week 2 in fresh/draw-2, and in older/ and named/ as earlier builds saved it.
fn write_each_form_of_week_2() {
  draw_week_2("Işık Yılmaz", "fresh")
  fresh = text_in("fresh/draw-2", "history.json")
  older = fresh.replace(between(fresh, `"alias":"`, `"`)[0], "15604946520082495044")
  named = older
    .replace(`"stet_version":2,`, "")
    .replace(`"alias":"15604946520082495044"`, `"student":"Işık Yılmaz"`)
    .replace(`"alias":"16121495812640063917"`, `"student":"Bo"`)
  write_file("older/history.json", older)
  write_file("named/history.json", named)
}

const forms_of_week_2: List<Text> = ["fresh/draw-2", "older", "named"]

fn followed_in(draw: Str) -> Int {
  json.parse(text_in(draw, "history.json")).at("followed").items().count()
}

test "a draw with a Turkish name is handed on once and still counts, whichever builds saved it" {
  (one, other) = (each(forms_of_week_2), each(forms_of_week_2))
  with_four_prints(() => {
    write_each_form_of_week_2()

    // She isn't in these rosters, and by draw 5 no history has her name either.
    expect draw_for("pair", 3, "--after {one}").exit_code == 1
    expect draw_for("pair", 4, "--after {other}").exit_code == 1
    expect draw_for("pair", 5, "--after out/draw-3 --after out/draw-4").exit_code == 1
    expect followed_in("out/draw-5") == 3
    check_bo_is_next("Işık Yılmaz", "out/draw-5")

    expect draw_for("pair", 6, "--after {one} --after {other}").exit_code == 1
    swapped = draw_for("pair", 6, "--after {other} --after {one}", out: "swapped")
    expect swapped.exit_code == 1 and files_in("swapped/draw-6") == files_in("out/draw-6")
    expect followed_in("out/draw-6") == 1
  })
}

test "a history with names counts for any spelling of one, and still does once it's handed on" {
  with_four_prints(() => {
    write_each_form_of_week_2()
    expect draw_for("pair", 3, "--after named {each("", "--after older")}").exit_code == 1
    check_bo_is_next(each("IŞIK YILMAZ", "İŞİK YİLMAZ"), each("named", "out/draw-3"))
  })
}

test "two classes' draws are both handed on, though they have the same seed and works" {
  with_four_prints(() => {
    write_each_form_of_week_2()
    draw_week_2("İpek", "other")
    run = draw_for("pair", 3, "--after other/draw-2 --after {each(forms_of_week_2)}")
    expect run.exit_code == 1 and followed_in("out/draw-3") == 2
    check_bo_is_next(each("Işık Yılmaz", "İpek"), "out/draw-3")
  })
}
