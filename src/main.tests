// These tests run the real main against fake museums, on a simulated machine.
import tasks
import server/scenarios { Peers, main_host, peer_address, run_command }
import ./fake_museums { FakeMuseums, Item, prints }

with scenarios
with Peers = FakeMuseums {}

fn with_museums(take in_cleveland: List<Item>, take in_chicago: List<Item>, scene: fn()) {
  Peers.cleveland = in_cleveland
  Peers.chicago = in_chicago
  Peers.image_host = peer_address("images")
  variables = fake_museums.addresses()
  scenarios.run(
    main,
    autostart: false,
    settings: variables.map(variable => variable[..]),
    files: [("class", "Ann\nBo\nCy\n")],
    scene,
  )
}

const early_prints = "--period 1400..1599 --medium print"

test "rejected works are replaced, and a short category is reported" {
  in_cleveland: List<Item> = [
    Item { id: 1, title: "Hare", image: "hare" },
    Item { id: 2, title: "Lent", image: "lent", is_free: false },
    Item { id: 3, title: "Lost", image: "gone" },
    Item { id: 4, title: "Late", image: "late", year: 1600 },
  ]
  in_chicago: List<Item> = [
    Item { id: 1, title: "Owl", image: "owl" },
    Item { id: 2, title: "HARE", image: "hare2" },
    Item { id: 3, title: "Unseen", image: none },
  ]
  with_museums(in_cleveland, in_chicago, () => {
    run = run_command("class out --seed 1 {early_prints}")
    expect run.exit_code == 1
    expect run.stdout.starts_with("""
      Seed 1, 3 students

      Prints, 1400 to 1599: 2 of 3, drawn from 7 listed (rejected: 1 with unclear reuse terms, 2 with no usable image, 1 already picked, 1 outside the period)

      Unfilled:
        Prints, 1400 to 1599: 1 short
      """)
    expect Peers.images_sent.size == 2 and not Peers.images_sent.has("lent")
  })
}

test "a few pages are enough for a large collection" {
  with_museums(prints("a", 3000), prints("b", 3000), () => {
    run = run_command("class out --seed 1 {early_prints}")
    expect run.exit_code == 0 and run.stdout.contains("3 of 3, drawn from 6,000 listed\n")

    // That's a page for each pick, and one record with each count.
    expect Peers.records_sent <= 3 * 20 + 5 and Peers.images_sent.size == 3
  })
}

// Returns every file below the folder, by its path from there.
fn files_in(folder: Str) -> Map<Text, List<u8>> {
  main_host().edit_disk(disk => {
    var found = Map<Text, List<u8>>()
    for path, contents in disk.files {
      if path.strip_prefix("{folder}/") is some(rest) { found[rest] = contents }
    }

    found
  })
}

test "each student gets a folder with a page and its images" {
  with_museums(prints("a", 2), prints("b", 1, first_id: 50), () => {
    run = run_command("class out --seed 1 {early_prints}")
    expect run.exit_code == 0
    expect run.stdout.ends_with("\nEvery category is filled.\n\nThe sets are in out/draw-1\n")

    files = files_in("out/draw-1")
    expect files.size == 7 and files_in("out").size == 7
    for (name, image, title) in [
      ("cleveland-1", "a0", "a 0"),
      ("cleveland-2", "a1", "a 1"),
      ("chicago-50", "b0", "b 0"),
    ] {
      owners = ["01-ann", "02-bo", "03-cy"].filter(folder => files.has("{folder}/{name}.jpg"))
      expect owners.size == 1
      expect files["{owners[0]}/{name}.jpg"] == fake_museums.jpeg_of(image)
      expect files["{owners[0]}/index.html"].contains("{name}.jpg\" alt=\"{title}\"")
      expect files["report.txt"].lower_ascii()
        .contains("\n{owners[0][3..]}\n  prints, 1400 to 1599: {title} [")
    }
  })
}

test "an earlier draw is never replaced" {
  with_museums(prints("a", 9), [], () => {
    expect run_command("class out --seed 1 {early_prints}").exit_code == 0
    before = files_in("out")
    run = run_command("class out --seed 1 --each 2 {early_prints}")
    expect run.exit_code == 4 and run.stderr.contains("draw-1") and files_in("out") == before
  })
}

test "whatever fails, a draw is whole or absent, and the next run makes the same one" {
  with_museums(prints("a", 2), prints("b", 2), () => {
    expect run_command("class calm --seed 1 {early_prints}").exit_code == 0
    expected = files_in("calm/draw-1")

    run = simulate(() => run_command("class out --seed 1 {early_prints}"))
    expect files_in("out/draw-1").is_empty() or files_in("out/draw-1") == expected

    // Only a run that reported success promises that its draw is on the disk.
    scenarios.power_loss()
    if files_in("out/draw-1").is_empty() {
      expect run.exit_code is 2 | 3 | 4 | 137
      expect run_command("class out --seed 1 {early_prints}").exit_code == 0
      scenarios.power_loss()
    }

    expect files_in("out/draw-1") == expected
  })
}

test "two runs can't mix their draws in one folder" {
  with_museums(prints("a", 9), prints("b", 9), () => {
    runs = simulate(only: [], () => {
      tasks.map_index(2, seed => run_command("class out --seed {seed} {early_prints}"))
    })

    expect runs.any(run => run.exit_code == 0)
    for seed, run in runs {
      if run.exit_code == 0 {
        expect run_command("class alone --seed {seed} {early_prints}").exit_code == 0
      } else {
        expect run.exit_code == 4 and run.stderr.contains("busy")
      }
    }

    expect files_in("out") == files_in("alone")
  })
}
