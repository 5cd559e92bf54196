// Works that are turned away, and replaced.
import server/scenarios { Peers }
import ../fake_museums { FakeMuseums, Item, prints }
import ./helpers { check_stopped, chicago_title, draw_for, files_in, with_museums, works_in }

with scenarios
with Peers = FakeMuseums {}

test "rejected works are replaced, and a short category is reported" {
  in_cleveland: List<Item> = [
    Item { id: 1, title: "Hare", image: "hare" },
    Item { id: 2, title: "Lent", image: "lent", is_free: false },
    Item { id: 3, title: "Lost", image: "gone" },
    Item { id: 4, title: "Late", image: "late", year: 1600 },
  ]
  in_chicago: List<Item> = [
    Item { id: 1, title: "Owl", image: "owl" },
    Item { id: 2, title: "HARE", image: "hare2" },
    Item { id: 3, title: "Unseen", image: none },
  ]
  with_museums(in_cleveland, in_chicago, () => {
    run = draw_for("class", 1)
    expect run.exit_code == 1
    expect run.stdout.starts_with("""
      Seed 1, 3 students

      Prints, 1400 to 1599: 2 of 3, drawn from 7 listed (rejected: 1 with unclear reuse terms, 2 with no usable image, 1 already picked, 1 outside the period)

      Unfilled:
        Prints, 1400 to 1599: 1 short
      """)
    expect Peers.images_sent.size == 2 and not Peers.images_sent.has("lent")
  })
}

test "the searches leave out what can't be used, and nothing that can" {
  items: List<Item> = [
    Item { id: 1, title: "Lent", image: "lent", is_free: false },
    Item { id: 2, title: "Unseen", image: none },
  ]
  Peers.obeys_filters = true
  with_museums(items + prints("a", 1, first_id: 3), items + prints("b", 2, first_id: 3), () => {
    run = draw_for("class", 1)
    expect run.exit_code == 0 and run.stdout.contains("3 of 3, drawn from 3 listed\n")
  })
}

// ## Reuse terms

test "a work that's marked as free but has a copyright notice is never dealt" {
  doubtful: List<Item> = [Item { id: 1, title: "Lent", image: "lent", notice: "© The Estate" }]
  with_museums(doubtful, doubtful, () => {
    run = draw_for("class", 1)
    expect run.stdout.contains("0 of 3, drawn from 2 listed (rejected: 2 with unclear reuse terms)")
    expect Peers.images_sent.is_empty()
  })
}

test "a work with a copyright notice in its credit line is never dealt" {
  in_cleveland: List<Item> = [
    Item { id: 1, title: "Hare", image: "hare", credit: "© 2020 The Estate. All rights reserved." },
    Item { id: 2, title: "Owl", image: "owl", credit: "Gift of the artist, COPYRIGHT 1931" },
    Item { id: 3, title: "Stag", image: "stag", credit: "Gift of Mr. Wright" },
  ]
  in_chicago = [Item { id: 1, title: "Fox", image: "fox", credit: "All Rights Reserved" }]
  with_museums(in_cleveland, in_chicago, () => {
    run = draw_for("pair", 1)
    expect works_in("out/draw-1") == ["cleveland-3"] and Peers.images_asked == ["stag"]
    expect run.exit_code == 1
    expect run.stdout.contains("1 of 2, drawn from 4 listed (rejected: 3 with unclear reuse terms)")
  })
}

// ## Duplicates

test "images are compared by all of their bytes, wherever they come from" {
  sky = "x".repeat(2000)
  items: List<Item> = [
    Item { id: 1, title: "Hare", image: "hare" },
    Item { id: 2, title: "Rabbit", image: "moved" },
    Item { id: 3, title: "Dawn", image: "{sky}1{sky}" },
    Item { id: 4, title: "Dusk", image: "{sky}2{sky}" },
  ]
  with_museums(items, [], () => {
    run = draw_for("class", 1, "--each 2")
    expect run.stdout.contains("3 of 6, drawn from 4 listed (rejected: 1 already picked)")
  })
}

// Draws from two museums that each have an impression of this artist's one print.
fn check_dealt_once(artist: Str) {
  print = Item { id: 1, title: "Hare", artist, image: "one" }
  with_museums([print], [Item { ..print, image: "other" }], () => {
    run = draw_for("class", 1)
    expect run.stdout.contains("1 of 3, drawn from 2 listed (rejected: 1 already picked)")
  })
}

test "a work is dealt once if its artist's name has a part in parentheses" {
  check_dealt_once(each("El Greco (Domenikos Theotokopoulos)", "Jean (Hans) Arp"))
}

table NamePart | text: Str {
  word         | " Quill"
  initial      | " J."
  comma        | ","
  open         | " ("
  close        | ")"
}

type NameParts = List<NamePart> where it.size <= 8

test "an artist whom both museums call by one name is one artist" (parts: NameParts) {
  check_dealt_once("Ada{parts.map(part => part.text).join("")}")
}

// ## Skipped works

test "a work whose image always fails stops the draw until it's skipped" {
  with_museums(prints("a", 3), [Item { id: 9, title: "Owl", image: "barred" }], () => {
    stopped = draw_for("pair", 1, "--each 2")
    check_stopped(stopped, chicago_title)
    expect stopped.stderr.ends_with("Try again, and add --skip chicago-9 if it keeps failing.\n")

    Peers.images_asked = []
    run = draw_for("pair", 1, "--each 2 --skip chicago-9")
    expect run.exit_code == 1 and not Peers.images_asked.has("barred")
    expect run.stdout.starts_with("""
      Seed 1, 2 students
      Skipping chicago-9

      Prints, 1400 to 1599: 3 of 4, drawn from 4 listed (rejected: 1 skipped)
      """)
  })
}

test "naming a work twice, or one that's never drawn, changes no student's folder" {
  with_museums(prints("a", 10), [], () => {
    expect draw_for("pair", 1, out: "calm").exit_code == 0
    run = draw_for("pair", 1, "--skip chicago-10 --skip chicago-3 --skip chicago-10")
    expect run.exit_code == 0 and run.stdout.lines()[1] == "Skipping chicago-3, chicago-10"
    for (folder, image) in [("01-ann", "cleveland-9.jpg"), ("02-bo", "cleveland-3.jpg")] {
      files = files_in("out/draw-1/{folder}")
      expect files.has(image) and files == files_in("calm/draw-1/{folder}")
    }
  })
}

test "a skipped record's duplicate may be dealt, and skips are counted last" {
  impressions = List.filled_by(4, id => Item { id, title: "Hare", image: "hare" })
  with_museums(impressions, [], () => {
    run = draw_for("pair", 1, "--skip cleveland-{each(0..4)}")
    expect run.stdout.contains(
      "1 of 2, drawn from 4 listed (rejected: 2 already picked, 1 skipped)"
    )
  })
}
