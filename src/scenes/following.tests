// Following earlier draws with --after.
import random
import unicode
import server/scenarios { CommandResult, Peers, checkpoint, main_host, run_command, write_file }
import ../fake_museums { FakeMuseums, Item, prints }
import ./helpers {
  Few, check_accepted, check_refused, copy_history, draw_for, files_in, images_of, text_in,
  try_input, with_museums, works_in,
}

with scenarios
with Peers = FakeMuseums {}

test "a draw saves who was dealt what beside its report" {
  with_museums(prints("a", 1), [], () => {
    write_file("class", "Ann\n")
    expect draw_for("class", 7).exit_code == 0
    expect text_in("out/draw-7", "history.json")
      == `{"stet_version":2,"draw":{"seed":7,`
        + `"works":[{"alias":"14075683904660003280","museum":"cleveland","id":1,`
        + `"artist":"Ada Quill","title":"a 0",`
        + `"image_hash":"b277dbe568e8b481414e4372153176f6f4f608e40bc704811a52622413892e36"}]},`
        + `"followed":[]}`
  })
}

test "the summary names each followed seed once, in numerical order, after any skips" {
  with_museums([], [], () => {
    expect draw_for("pair", 10, out: "a").exit_code == 1
    expect draw_for("pair", 18446744073709551615, "--after a/draw-10", out: "a").exit_code == 1

    Peers.cleveland = prints("a", 9)
    expect draw_for("pair", 10, out: "b").exit_code == 0
    expect draw_for("pair", 9, "--after b/draw-10", out: "b").exit_code == 0

    run = draw_for(
      "pair",
      1,
      "--after a/draw-18446744073709551615 --after b/draw-9/ --skip chicago-1",
    )
    heading = """
      Seed 1, 2 students
      Skipping chicago-1
      After draw-9, draw-10, draw-18446744073709551615

      Prints
      """
    expect run.stdout.starts_with(heading)
    expect text_in("out/draw-1", "report.txt").starts_with(heading)
  })
}

// ## No work is dealt again

test "last week's history is enough, wherever it's kept" {
  with_museums(prints("a", 5), [], () => {
    expect draw_for("pair", 1).exit_code == 0
    second = draw_for("pair", 2, "--after out/draw-1")
    expect second.exit_code == 0 and second.stdout.lines()[1] == "After draw-1"
    dealt = Set.of(works_in("out"))
    expect dealt.size == 4

    copy_history("out/draw-2", "last-week")
    main_host().edit_disk(disk => disk.files.retain((path, _) => not path.starts_with("out/")))
    third = draw_for("pair", 3, "--after last-week")
    expect third.exit_code == 1 and Peers.images_asked.size == 1
    expect third.stdout.starts_with("""
      Seed 3, 2 students
      After draw-1, draw-2

      Prints, 1400 to 1599: 1 of 2, drawn from 5 listed (rejected: 4 dealt before)

      """)
    expect not dealt.has(works_in("out/draw-3")[0])
  })
}

test "the other museum's copies of a work that was dealt before are rejected" {
  with_museums(prints("a", 2), [], () => {
    expect draw_for("pair", 1).exit_code == 0
    Peers.chicago = [
      Item { id: 7, title: "a 0", image: "seven" },
      Item { id: 8, title: "Eight", image: "a1" },
      Item { id: 9, title: "Nine", image: "nine" },
    ]
    run = draw_for("pair", 2, "--after out/draw-1 --skip cleveland-1")
    expect run.stdout.starts_with("""
      Seed 2, 2 students
      Skipping cleveland-1
      After draw-1

      Prints, 1400 to 1599: 1 of 2, drawn from 5 listed (rejected: 3 dealt before, 1 skipped)

      """)
    expect works_in("out/draw-2") == ["chicago-9"] and Peers.images_asked.sorted() == ["a1", "nine"]
  })
}

test "followed draws may share works, and their skips aren't handed on" {
  with_museums(prints("a", 3), [], () => {
    for seed in [u64(10), 9] {
      expect draw_for("pair", seed, "--skip cleveland-3").exit_code == 0
      expect works_in("out/draw-{seed}") == ["cleveland-1", "cleveland-2"]
    }

    run = draw_for("pair", 11, "--after out/draw-10 --after out/draw-9")
    expect run.stdout.lines()[1] == "After draw-9, draw-10"
    expect run.stdout.contains("1 of 2, drawn from 3 listed (rejected: 2 dealt before)")
    expect works_in("out/draw-11") == ["cleveland-3"]
  })
}

test "a late student is drawn for alone, and the others stay in the history" (seed: u64) {
  with_museums(prints("a", 6), [], () => {
    expect draw_for("pair", 1, "--each 2").exit_code == 0
    first = files_in("out/draw-1")
    write_file("late", "Cy\n")
    expect draw_for("late", 2, "--after out/draw-1").exit_code == 0
    expect files_in("out/draw-1") == first and Set.of(works_in("out")).size == 5

    expect draw_for("class", seed, "--after out/draw-2", out: "next").exit_code == 1
    expect Set.of(works_in("out") + works_in("next/draw-{seed}/03-cy")).size == 6

    copy_history("out/draw-2", "spare")
    after_all = "--after out/draw-2 --after out/draw-1 --after spare"
    expect draw_for("class", seed, after_all, out: "again").exit_code == 1
    expect files_in("again") == files_in("next")
  })
}

// ## Students take turns

test "those who had nothing get the next works, wherever they now are in the roster" (
  first: u64,
  second: u64,
) {
  with_museums(prints("a", 1), [], () => {
    expect draw_for("class", first).exit_code == 1
    Peers.cleveland = prints("a", 2) + [Item { id: 3, title: "Owl", kind: "Drawing", image: "owl" }]
    write_file("class", "CY\nann\nBo\n")
    options = "--medium drawing --after out/draw-{first}"
    expect draw_for("class", second, options, out: "next").exit_code == 1
    for (was, is_now) in [("01-ann", "02-ann"), ("02-bo", "03-bo"), ("03-cy", "01-cy")] {
      expect works_in("out/draw-{first}/{was}").size + works_in("next/draw-{second}/{is_now}").size
        == 1
    }
  })
}

// How many prints and drawings the museum gains before each week's draw.
type Gains = List<(Few, Few)> where it.size <= 6

// Writes each letter in either case, by English rules or by Turkish ones.
fn recased(text: Str, edit rng: random.Rng) -> Text {
  text.char_list()
    .map(char => match char {
      'i' => ["i", "I", "ı", "İ"][rng.below(4)]
      else => "{if rng.below(2) == 0 { unicode.upper_char(char) } else { char }}"
    })
    .join("")
}

test "through a term of shortages, no work repeats and no student falls two behind" (
  gains: Gains,
  world: Int,
) {
  set_time_limit(120s)
  var rng = random.new(world), totals = [0, 0, 0], after = "", dealt = Set<Text>()
  with_museums([], [], () => {
    for week, (new_prints, new_drawings) in gains {
      drawings =
        prints("d{week}-", new_drawings, 10 * week + 5).map(it => Item { ..it, kind: "Drawing" })
      Peers.cleveland += prints("p{week}-", new_prints, 10 * week) + drawings
      seed = u64(10 * rng.below(1000) + week)
      write_file("class", recased("işik yilmaz\nali demir\nbo\n", edit rng))
      expect draw_for("class", seed, "--medium drawing {after}").exit_code <= 1
      after = "--after out/draw-{seed}"

      folders = ["01-isik-yilmaz", "02-ali-demir", "03-bo"]
      hands = folders.map(folder => images_of("out/draw-{seed}", folder))
      expect hands.sum(hand => hand.size) == works_in("out/draw-{seed}").size
      for seat, hand in hands {
        totals[seat] += hand.size
        for image in hand { expect dealt.add(image) }
      }

      expect totals.all(a => totals.all(b => a <= b + 1))
      for kind in ["d", "p"] {
        shares = hands.map(hand => hand.count(image => image.starts_with(kind)))
        expect shares.all(a => shares.all(b => a <= b + 1))
      }
    }
  })
}

// ## Histories that can't be followed

test "a draw whose history can't be used is refused, before any call and before OUT is touched" {
  no_history =
    "it has no history.json, so it isn't a draw's folder, or was saved before draws kept a history"
  cut_short = "its history.json is cut short"
  not_history = "its history.json is damaged, or isn't a draw's history"
  (folder, path, contents, reason) = each(
    ("sets/draw-41", "unrelated", "", "there's no such folder"),
    ("sets/draw-1", "sets/draw-1/report.txt", "Seed 1, 2 students\n", no_history),
    ("last-week", "last-week/history.json", "", cut_short),
    ("last-week", "last-week/history.json", `{"dr`, cut_short),
    ("last-week", "last-week/history.json", "\{}\n", not_history),
    ("last week", "last week/history.json", "Seed 1, 2 students\n", not_history),
    ("last-week", "sets/draw-2/report.txt", "Seed 2, 2 students\n", "there's no such folder"),
    ("last-week", "last-week/history.json/inner", "", "its history.json can't be read"),
    ("last-week", "last-week", "", "it's a file, and not a draw's folder"),
  )
  with_museums(prints("a", 9), [], () => {
    expect draw_for("pair", 1).exit_code == 0
    write_file(path, contents)
    (before, since) = (files_in("sets"), checkpoint())
    run = run_command("pair sets --seed 2 {each("", "--after out/draw-1")} --after '{folder}'")
    expect run.exit_code == 2 and run.stdout == ""
    expect run.stderr == "fairdraw: can't follow {folder}: {reason}\n"
    expect since.outgoing_calls("GET").is_empty() and files_in("sets") == before
    expect main_host().edit_disk(disk => disk.is_folder("sets")) == path.starts_with("sets/")
  })
}

const owl_history: Text = `{"stet_version":2,"draw":{"seed":2,"works":[`
  + `{"alias":"15950995099209361306","museum":"chicago","id":9,"artist":"Ada Quill","title":"Owl",`
  + `"image_hash":"10f7127b980b0b06ef157749f8a02cca1c606d22642729dcb2d24dbbf2bf30df"}]},`
  + `"followed":[{"seed":1,"works":[]}]}`

fn try_history(contents: Str, options: Str = "--after last-week") -> CommandResult {
  write_file("last-week/history.json", contents)
  try_input("pair", options)
}

test "a history is accepted, but not with a later version, or a name in an alias's place" {
  with_museums([], [], () => {
    check_accepted(try_history(owl_history))
    check_refused(try_history(owl_history.replace(`version":2`, `version":3`)), "damaged")
    check_refused(try_history(owl_history.replace("15950995099209361306", "Ann")), "damaged")
  })
}

test "a history can't be named in place of its folder" {
  with_museums([], [], () => {
    check_refused(try_history(owl_history, "--after last-week/history.json"), "folder")
  })
}

test "if several histories can't be used, the first is reported" {
  with_museums([], [], () => {
    write_file("other-class/history.json", `{"stet_version":2,"draw":{"seed":2,"work`)
    check_refused(try_history("\{}\n", "--after other-class --after last-week"), "other-class")
  })
}
