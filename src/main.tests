// These tests run the real main against fake museums, on a simulated machine.
import server/scenarios { CommandResult, Peers, peer_address, run_command }
import ./fake_museums { FakeMuseums, Item, prints }

with scenarios
with Peers = FakeMuseums {}

fn with_museums(take in_cleveland: List<Item>, take in_chicago: List<Item>, scene: fn()) {
  Peers.cleveland = in_cleveland
  Peers.chicago = in_chicago
  Peers.image_host = peer_address("images")
  variables = fake_museums.addresses()
  scenarios.run(
    main,
    autostart: false,
    settings: variables.map(variable => variable[..]),
    files: [("class", "Ann\nBo\nCy\n")],
    scene,
  )
}

const early_prints = "--period 1400..1599 --medium print"

test "rejected works are replaced, and a short category is reported" {
  in_cleveland: List<Item> = [
    Item { id: 1, title: "Hare", image: "hare" },
    Item { id: 2, title: "Lent", image: "lent", is_free: false },
    Item { id: 3, title: "Lost", image: "gone" },
    Item { id: 4, title: "Late", image: "late", year: 1600 },
  ]
  in_chicago: List<Item> = [
    Item { id: 1, title: "Owl", image: "owl" },
    Item { id: 2, title: "HARE", image: "hare2" },
    Item { id: 3, title: "Unseen", image: none },
  ]
  with_museums(in_cleveland, in_chicago, () => {
    run = run_command("class --seed 1 {early_prints}")
    expect run.exit_code == 1
    expect run.stdout.starts_with("""
      Seed 1, 3 students

      Prints, 1400 to 1599: 2 of 3, drawn from 7 listed (rejected: 1 with unclear reuse terms, 2 with no usable image, 1 already picked, 1 outside the period)

      Unfilled:
        Prints, 1400 to 1599: 1 short
      """)
    expect Peers.images_sent.size == 2 and not Peers.images_sent.has("lent")
  })
}

test "a few pages are enough for a large collection" {
  with_museums(prints("a", 3000), prints("b", 3000), () => {
    run = run_command("class --seed 1 {early_prints}")
    expect run.exit_code == 0 and run.stdout.contains("3 of 3, drawn from 6,000 listed\n")

    // That's a page for each pick, and one record with each count.
    expect Peers.records_sent <= 3 * 20 + 5 and Peers.images_sent.size == 3
  })
}
