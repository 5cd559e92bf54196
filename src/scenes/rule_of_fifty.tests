// A draw stops when 50 of one museum's works running can't be used.
import random
import server/scenarios { Peers }
import ../fake_museums { FakeMuseums, Item, prints }
import ../plain_draw { Request, Shelf }
import ./against_plain {
  check_against_plain, four_shelves, four_shelves_options, run_against_plain, wreck,
}
import ./helpers { check_stopped, cleveland_title, draw_for, early_prints, with_museums, works_in }

with scenarios
with Peers = FakeMuseums {}

const fifty_running = "50 of its works running couldn't be used"

fn lost_prints(count: Size) -> List<Item> {
  prints("a", count).map(item => Item { ..item, image: "gone" })
}

test "49 works whose images are gone are only a shortage" {
  with_museums(lost_prints(49), [], () => {
    run = draw_for("pair", 1)
    expect run.exit_code == 1
    expect run.stdout.contains("0 of 2, drawn from 49 listed (rejected: 49 with no usable image)")
  })
}

test "a museum whose images are gone stops the draw at the fiftieth" {
  (lost, good) = each((50, 0), (5000, 0), (5000, 2))
  with_museums(lost_prints(lost), prints("b", good), () => {
    run = draw_for("pair", 1)
    check_stopped(run, cleveland_title)
    expect run.stderr.contains(fifty_running)
    expect Peers.images_asked.count(image => image == "gone") == 50
  })
}

test "works that can't be used are counted from one category to the next, for either reason" {
  lent = prints("d", 25, first_id: 100).map(it => Item { ..it, kind: "Drawing", notice: "©" })
  with_museums(lent + lost_prints(25), [], () => {
    run = draw_for("pair", 1, "--medium drawing")
    check_stopped(run, cleveland_title)
    expect run.stderr.contains(fifty_running)
  })
}

test "a skipped work neither counts toward the fifty nor resets them" {
  (lost, exit_code) = each((50, 1), (51, 3))
  with_museums(lost_prints(lost), [], () => {
    expect draw_for("pair", 1, "--skip cleveland-{each(7, 20, 33)}").exit_code == exit_code
  })
}

test "collections that are mostly unusable stop a draw just when they stop a plain one" (
  seed: u64,
  world: Int,
) {
  set_time_limit(120s)
  var rng = random.new(world)
  in_cleveland = wreck(edit rng)
  in_chicago = wreck(edit rng)
  request = Request { seed, students: ["Ann", "Bo"], per_student: 2, shelves: four_shelves }
  check_against_plain(in_cleveland, in_chicago, request, four_shelves_options)
}

// ## Works that were dealt before

test "works that were dealt before don't count toward the fifty" {
  with_museums(prints("a", 60), [], () => {
    expect draw_for("pair", 1, "--each 30").exit_code == 0
    run = draw_for("pair", 2, "--after out/draw-1")
    expect run.exit_code == 1
    expect run.stdout.contains("0 of 2, drawn from 60 listed (rejected: 60 dealt before)")
  })
}

test "each work that was dealt before takes just one off the fifty, and never goes below zero" {
  (lost_first, most_lost_later) = each((49, 20), (5, 49))
  (extra, exit_code) = each((0, 1), (1, 3))
  paintings = prints("b", 20, first_id: 100).map(it => Item { ..it, kind: "Painting" })
  with_museums(paintings, [], () => {
    expect draw_for("pair", 1, "--each 10 --medium painting").stdout.contains(": 20 of 20, ")

    // The drawings come first, then the paintings, and then the prints.
    Peers.cleveland += lost_prints(lost_first).map(it => Item { ..it, kind: "Drawing" })
    Peers.cleveland += lost_prints(most_lost_later + extra)
    run = draw_for("pair", 2, "--after out/draw-1 --medium drawing --medium painting")
    expect run.exit_code == exit_code
  })
}

test "a used-up category runs short, though fifty of its works have lost their images" {
  set_time_limit(120s)
  used_up = "0 of 2, drawn from 650 listed (rejected: 50 with no usable image, 600 dealt before)"
  with_museums(lost_prints(50) + prints("b", 600, first_id: 100), [], () => {
    expect draw_for("pair", 1, "--each 300").exit_code == 0
    for seed in 2..=11 {
      run = draw_for("pair", u64(seed), "--after out/draw-1")
      expect run.exit_code == 1 and run.stdout.contains(used_up)
    }

    Peers.cleveland += prints("c", 2, first_id: 900).map(it => Item { ..it, kind: "Painting" })
    run = draw_for("pair", 12, "--after out/draw-1 --medium painting")
    expect run.exit_code == 1 and run.stdout.contains(used_up)
    expect ["01-ann", "02-bo"].all(student => works_in("out/draw-12/{student}").size == 1)
  })
}

test "a museum whose images are all gone stops the draw, though a fifth was dealt before" {
  set_time_limit(120s)
  with_museums(prints("a", 5000), [], () => {
    expect draw_for("pair", 1, "--each 500").exit_code == 0
    Peers.cleveland = lost_prints(5000)
    run = draw_for("pair", 2, "--after out/draw-1")
    check_stopped(run, cleveland_title, "out/draw-2")
    expect run.stderr.contains(fifty_running) and Peers.images_asked.size < 150
  })
}

test "any mix of dealt and unusable works stops a draw just when it stops a plain one" (
  seed: u64,
  world: Int,
) {
  set_time_limit(120s)
  var rng = random.new(world)
  shelves: List<Shelf> = [Shelf { kind: "Print", first: 1400, last: 1599 }]
  var request = Request { seed, students: ["Ann"], per_student: 60, shelves }
  with_museums(prints("b", rng.below(40), 100), prints("c", rng.below(40), 100), () => {
    hands = run_against_plain("last", request, early_prints) else panic("every work is good")
    request.earlier_seeds = [seed]
    request.earlier_cards = hands[0].map(card => ("Ann", card))

    Peers.cleveland += lost_prints(45 + rng.below(25))
    Peers.chicago += prints("d", 45 + rng.below(25), 200)
      .map(item => Item { ..item, is_free: false })
    _ = run_against_plain("out", request, "{early_prints} --after last/draw-{seed}")
  })
}
