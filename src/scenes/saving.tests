// A draw is saved whole or not at all, and never replaces another.
import tasks
import server/scenarios { Peers, checkpoint, main_host, set_peer }
import ../fake_museums { FakeMuseums, prints }
import ./helpers { check_accepted, draw_for, early_prints, files_in, try_input, with_museums }

with scenarios
with Peers = FakeMuseums {}

test "an earlier draw is never replaced" {
  with_museums(prints("a", 9), [], () => {
    expect draw_for("class", 1).exit_code == 0
    before = files_in("out")
    since = checkpoint()
    run = draw_for("class", 1, "--each 2")
    expect run.exit_code == 4 and run.stderr.contains("draw-1") and files_in("out") == before
    expect since.outgoing_calls("GET").is_empty()
  })
}

test "skipping works doesn't let a seed's earlier draw be replaced" {
  with_museums([], [], () => {
    check_accepted(try_input("pair", "--skip chicago-9 --skip cleveland-3 --skip chicago-9"))
  })
}

test "whatever fails, a draw is whole or absent, and the next run makes the same one" {
  with_museums(prints("a", 2), prints("b", 2), () => {
    expect draw_for("class", 1, out: "calm").exit_code == 0
    expected = files_in("calm/draw-1")

    run = simulate(() => draw_for("class", 1))
    expect files_in("out/draw-1").is_empty() or files_in("out/draw-1") == expected

    // Only a run that reported success promises that its draw is on the disk.
    scenarios.power_loss()
    if files_in("out/draw-1").is_empty() {
      expect run.exit_code is 2 | 3 | 4 | 137 | 143  // The last two are SIGKILL and SIGTERM.
      expect draw_for("class", 1).exit_code == 0
      scenarios.power_loss()
    }

    expect files_in("out/draw-1") == expected
  })
}

test "whatever fails, a draw never loses its history or changes the one that it follows" {
  with_museums(prints("a", 3), [], () => {
    expect draw_for("pair", 1, out: "last").exit_code == 0
    earlier = files_in("last")
    expect draw_for("pair", 2, "--after last/draw-1", out: "calm").exit_code == 1

    run = simulate(() => draw_for("pair", 2, "--after last/draw-1"))
    scenarios.power_loss()
    expect files_in("last") == earlier
    if files_in("out/draw-2").is_empty() {
      expect run.exit_code is 2 | 3 | 4 | 137 | 143
    } else {
      expect files_in("out/draw-2") == files_in("calm/draw-2")
    }
  })
}

test "a run that gets SIGTERM halfway saves no draw, and the next run makes it" {
  with_museums(prints("a", 1), prints("b", 2), () => {
    expect draw_for("class", 1, out: "calm").exit_code == 0
    set_peer("chicago-images", :slow(10s))
    running = scenarios.start_command("class out --seed 1 {early_prints}")
    scenarios.wait(15s)
    running.signal(:term)
    expect running.wait_for_exit(5s) == 143
    expect files_in("out/draw-1").is_empty() and not files_in("out").is_empty()

    expect draw_for("class", 1).exit_code == 0
    expect files_in("out") == files_in("calm")
  })
}

test "what a killed run left isn't part of the next draw" {
  with_museums(prints("a", 9), [], () => {
    expect draw_for("class", 1, out: "calm").exit_code == 0
    main_host().edit_disk(disk => {
      disk.files["out/.unfinished-draw/01-ann/cleveland-77.jpg"] = fake_museums.jpeg_of("old")
    })

    expect draw_for("class", 1).exit_code == 0
    expect files_in("out") == files_in("calm")
  })
}

test "a full disk is reported as a failure to save, and leaves nothing behind" {
  with_museums(prints("a", 9), [], () => {
    room = each(0, 100)  // The second has room for the images, but not for a page.
    main_host().edit_disk(disk => { disk.free_bytes = room })
    run = draw_for("class", 1)
    expect run.exit_code == 4 and run.stdout == "" and files_in("out").is_empty()
  })
}

test "two runs can't mix their draws in one folder" {
  with_museums(prints("a", 9), prints("b", 9), () => {
    runs = simulate(only: [], () => { tasks.map_index(2, seed => draw_for("class", u64(seed))) })

    expect runs.any(run => run.exit_code == 0)
    for seed, run in runs {
      if run.exit_code == 0 {
        expect draw_for("class", u64(seed), out: "alone").exit_code == 0
      } else {
        expect run.exit_code == 4 and run.stderr.contains("busy")
      }
    }

    expect files_in("out") == files_in("alone")
  })
}

test "two runs can follow one draw at once, even while one saves beside it" {
  with_museums(prints("a", 9), [], () => {
    expect draw_for("pair", 1).exit_code == 0
    runs = simulate(only: [], () => {
      tasks.map(["out", "other"], out => draw_for("pair", 2, "--after out/draw-1", out: out))
    })

    expect runs.all(run => run.exit_code == 0)
      and files_in("out/draw-2") == files_in("other/draw-2")
  })
}
