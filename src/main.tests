// These tests run an ordinary draw against fake museums, on a simulated machine. Every other topic
// has a file of such scenes in src/scenes.
import server/scenarios {
  Peers, checkpoint, max_per_minute, peer_address, run_command, set_peer, write_file,
}
import ./fake_museums { FakeMuseums, Item, prints }
import ./scenes/helpers {
  Few, draw_for, early_prints, files_in, images_of, student_folders, text_in, with_museums,
}

with scenarios
with Peers = FakeMuseums {}

// ## What a student gets

test "each student gets a folder with a page and its images" {
  with_museums(prints("a", 2), prints("b", 1, first_id: 50), () => {
    run = draw_for("class", 1)
    expect run.exit_code == 0
    expect run.stdout.ends_with("\nEvery category is filled.\n\nThe sets are in out/draw-1\n")

    files = files_in("out/draw-1")
    expect files.size == 8 and files_in("out").size == 8
    for (name, image, title) in [
      ("cleveland-1", "a0", "a 0"),
      ("cleveland-2", "a1", "a 1"),
      ("chicago-50", "b0", "b 0"),
    ] {
      owners = ["01-ann", "02-bo", "03-cy"].filter(folder => files.has("{folder}/{name}.jpg"))
      expect owners.size == 1
      expect files["{owners[0]}/{name}.jpg"] == fake_museums.jpeg_of(image)
      expect files["{owners[0]}/index.html"].contains("{name}.jpg\" alt=\"{title}\"")
      expect files["report.txt"].lower_ascii()
        .contains("\n{owners[0][3..]}\n  prints, 1400 to 1599: {title} [")
    }
  })
}

test "every part of a caption and a credit gets from the museum to the page" {
  with_museums(prints("a", 1), prints("b", 1, first_id: 50), () => {
    write_file("class", "Ann\n")
    expect draw_for("class", 1, "--each 2").exit_code == 0
    page = text_in("out/draw-1", "01-ann/index.html")
    expect page.contains("""
      <p><cite>a 0</cite>, c. 1500</p>
      <p>after Ada Quill</p>
      <p>Print on paper</p>
      <p class="credit"><a href='https://clevelandart.org/art/1'>The Cleveland Museum of Art</a>, Gift 1</p>
      """)
    expect page.contains("""
      <p><cite>b 0</cite>, c. 1500</p>
      <p>Ada Quill, Dutch</p>
      <p>Print on paper</p>
      <p class="credit"><a href='https://www.artic.edu/artworks/50'>The Art Institute of Chicago</a>, Gift 50</p>
      """)
  })
}

test "a title or a name can't add a line to the report" {
  with_museums([Item { id: 1, title: "Hare\nBo\u{1b}[2J", image: "hare" }], [], () => {
    write_file("class", "Ann\u{1b}[2J\n")
    expect draw_for("class", 1).exit_code == 0
    text = text_in("out/draw-1", "report.txt")
    expect not text.contains("\nBo") and not text.contains("\u{1b}")
  })
}

test "a mirror of Cleveland's images is used, whichever of the two hosts a record names" {
  with_museums(prints("a", 3), [], () => {
    Peers.image_host =
      each("https://openaccess-cdn.clevelandart.org", peer_address("cleveland-images"))
    run = draw_for("class", 1)
    expect run.stdout.contains("3 of 3, drawn from 3 listed\n") and Peers.images_sent.size == 3
  })
}

// ## Fair sets

type Flaw = sound | unclear | no_image | image_gone
type Stock = List<Stocked> where it.size <= 30

// Works with the same `subject` and kind are copies of each other, by their titles or their images.
data Stocked { subject: Few, is_drawing: Bool, is_in_chicago: Bool, flaw: Flaw }

fn Stocked.key(self) -> Text { "{if @is_drawing { "d" } else { "p" }}{@subject}" }

// An image is named for its key, and then for its flaw or its record, unless copies share one.
fn Stocked.item(self, id: Int) -> Item {
  shares_image = @subject % 2 == 0
  Item {
    id,
    title: if shares_image { "Study {id}" } else { @key() },
    kind: if @is_drawing { "Drawing" } else { "Print" },
    is_free: @flaw != :unclear,
    image: match @flaw {
      :sound => if shares_image { @key() } else { "{@key()}-{id}" }
      :unclear => "unclear"
      :no_image => none
      :image_gone => "gone"
    },
  }
}

test "any collections give distinct, reusable and even sets, as full as they can be" (
  stock: Stock,
  seed: u64,
  wants_two: Bool,
) {
  var in_cleveland = List<Item>(), in_chicago = List<Item>()
  for id, stocked in stock {
    edit museum = if stocked.is_in_chicago { in_chicago } else { in_cleveland }
    museum.push(stocked.item(id))
  }

  per_student = if wants_two { 2 } else { 1 }
  with_museums(in_cleveland, in_chicago, () => {
    run = draw_for("class", seed, "--each {per_student} --medium drawing")
    hands = student_folders.map(folder => images_of("out/draw-{seed}", folder))
    dealt = hands.flat_map(hand => hand.map(image => copy image[..2]))
    usable = Set.of(stock.filter(it => it.flaw == :sound).map(it => it.key()))
    expect Set.of(dealt).size == dealt.size and dealt.all(key => usable.has(key))

    var is_short = false
    for (kind, title) in [("d", "Drawings"), ("p", "Prints")] {
      missing = max(3 * per_student - usable.count(key => key.starts_with(kind)), 0)
      shares = hands.map(hand => hand.count(image => image.starts_with(kind)))
      expect shares.sum() == 3 * per_student - missing
      expect shares.all(a => shares.all(b => a <= b + 1))
      expect run.stdout.contains("  {title}, 1400 to 1599: {missing} short") == (missing > 0)
      if missing > 0 { is_short = true }
    }

    expect hands.all(a => hands.all(b => a.size <= b.size + 1))
    expect run.exit_code == if is_short { 1 } else { 0 }
  })
}

// Returns a work of every kind for each year. Its image shows its prefix, its kind and its year.
fn every_kind(prefix: Str, years: [Int]) -> List<Item> {
  var items = List<Item>()
  for kind in ["Drawing", "Painting", "Print", "Photograph", "Sculpture", "Textile", "Other"] {
    for year in years {
      title = "{prefix}{kind}{year}"
      items.push(Item { id: items.size, title, kind, year, image: title })
    }
  }

  items
}

test "a category has its own medium from both museums, from its first year to its last" {
  kind = each("Drawing", "Painting", "Print", "Photograph", "Sculpture")
  (first, last) = each((1600, 1799), (-500, -401))
  years = [first - 2, first - 1, first, last, last + 1, last + 2]
  Peers.includes_bounds = each(true, false)
  with_museums(every_kind("a", years), every_kind("b", years), () => {
    write_file("class", "Ann\n")
    run = run_command(
      "class out --seed 1 --each 9 --period {first}..{last} --medium {kind.lower_ascii()}"
    )
    expect run.exit_code == 1 and run.stdout.contains("\n{kind}s, ")
    expect images_of("out/draw-1", "01-ann").sorted()
      == ["a{kind}{first}", "a{kind}{last}", "b{kind}{first}", "b{kind}{last}"].sorted()
  })
}

test "the first student on the roster isn't favored when a category is short" {
  with_museums(prints("a", 1), [], () => {
    var winners = Set<Text>()
    for seed in 0..12 {
      expect draw_for("class", u64(seed)).exit_code == 1
      winners.extend(student_folders.filter(it => not images_of("out/draw-{seed}", it).is_empty()))
    }

    expect winners.size == 3
  })
}

// ## Sampling

test "a few pages are enough for a large collection" {
  with_museums(prints("a", 3000), prints("b", 3000), () => {
    run = draw_for("class", 1)
    expect run.exit_code == 0 and run.stdout.contains("3 of 3, drawn from 6,000 listed\n")

    // That's a page for each pick, and one record with each count.
    expect Peers.records_sent <= 3 * 20 + 5 and Peers.images_sent.size == 3
  })
}

test "picks are spread over both collections, within Chicago's limits on results and calls" {
  set_time_limit(120s)
  with_museums(prints("a", 1200), prints("b", 2400), () => {
    since = checkpoint()
    expect draw_for("class", 3, "--each 60").exit_code == 0

    // Each run of 600 works should have 30 picks, give or take three standard deviations.
    var counts = Map<(u8, Int), Int>()
    for image in Peers.images_sent {
      counts.increment((image[0], (image[1..].to_int() else panic("no number")) / 600))
    }

    expect counts.size == 6 and counts.all((_, count) => 15 <= count <= 45)
    searches = since.outgoing_calls("GET /artworks/search")
    expect searches.size > 60 and max_per_minute(searches) <= 60
    expect Peers.records_sent <= 3600 + 5
    images = since.outgoing_calls("GET").filter(call => call.peer == "chicago-images")
    expect images.size > 60 and max_per_minute(images) <= 60
  })
}

test "the same seed gives the same files on a bad network, and another seed gives others" {
  with_museums(prints("a", 60), prints("b", 60), () => {
    options = "--each 2"  // That's enough to reach both museums' images.
    expect draw_for("class", 7, options, out: "calm").exit_code == 0
    expect draw_for("class", 8, options, out: "other").exit_code == 0
    expect images_of("other/draw-8", "01-ann") != images_of("calm/draw-7", "01-ann")

    for peer in fake_museums.peers { set_peer(peer, :flaky(20)) }
    reordered = "class rough {options} {early_prints} --seed 7"
    expect run_command(reordered).exit_code == 0
    expect files_in("rough") == files_in("calm")
  })
}

test "a draw with no seed says which one repeats it" {
  with_museums(prints("a", 60), [], () => {
    (first_line, _) = run_command("class first {early_prints}").stderr.cut('\n')
    expect not run_command("class second {early_prints}").stderr.starts_with("{first_line}\n")
    seed = first_line.trim_prefix("Seed ").to_u64() else panic("no seed was printed")
    expect draw_for("class", seed, out: "again").exit_code == 0
    expect files_in("again") == files_in("first")
  })
}
