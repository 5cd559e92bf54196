// Histories in each of the forms that src/history_file.stet describes still count.
import json
import server/scenarios { Peers, run_command, write_file }
import ../fake_museums { FakeMuseums, Item, prints }
import ./helpers {
  between, check_accepted, draw_for, files_in, text_in, try_input, with_museums, works_in,
}

with scenarios
with Peers = FakeMuseums {}

// ## Named histories

// These are two draws as the program saved them before it had aliases.
const named_draw_1: Text = `{"seed":1,"works":[`
  + `{"student":"Zelda Quimby","museum":"cleveland","id":4,`
  + `"artist":"Ada Quill","title":"Study cleveland 4",`
  + `"image_hash":"c3d5947b76a8617e38c58e418a966fc51ef5f9861e0b86f0eb9a749a0c486012"},`
  + `{"student":"Yusuf Okonkwo","museum":"cleveland","id":2,`
  + `"artist":"Ada Quill","title":"Study cleveland 2",`
  + `"image_hash":"044e3b6c3b1bd0d42ea70028c38214b69ceeb8cdf2aa7902587e3fa567dd0bd2"}]}`

const named_draw_2: Text = `{"seed":2,"works":[`
  + `{"student":"Zoë Wojcik","museum":"cleveland","id":3,`
  + `"artist":"Ada Quill","title":"Study cleveland 3",`
  + `"image_hash":"829ffbf42b46f51d7dc92213a70f6d41a699a104f3833aecf27be61c678df923"}]}`

pub fn write_named_histories() {
  write_file("first-week/history.json", `{"draw":` + named_draw_1 + `,"followed":[]}`)
  write_file(
    "last-week/history.json",
    `{"draw":` + named_draw_2 + `,"followed":[` + named_draw_1 + "]}",
  )
  write_file("three", "Zelda Quimby\nYusuf Okonkwo\nZoë Wojcik\n")
}

test "histories with names are accepted, so a draw gets as far as finding its seed taken" {
  with_museums([], [], () => {
    write_named_histories()
    write_file("empty/history.json", `{"draw":{"seed":1,"works":[]},"followed":[]}`)
    followed = each("last-week", "last-week --after first-week", "empty")
    check_accepted(try_input("pair", "--after {followed}"))
  })
}

test "a damaged history with names is refused, and none of them is quoted" {
  not_history = "is damaged, or isn't a draw's history"
  with_museums([], [], () => {
    write_named_histories()
    whole = text_in("first-week", "history.json")
    cases: List<(Text, Text)> = [
      (`{"draw":{"seed":1,"works":[{"student":"Zelda Quimby",`, "is cut short"),
      (whole.replace(`"cleveland"`, `"louvre"`), not_history),
      (whole.replace(`"cleveland"`, `"Zelda Quimby"`), not_history),
      (whole.replace(`"student"`, `"Zelda Quimby"`), not_history),
    ]
    (contents, reason) = each(cases)
    write_file("other-class/history.json", contents)
    run = try_input("pair", "{each("", "--after last-week")} --after other-class")
    expect run.exit_code == 2 and run.stdout == ""
    expect run.stderr == "fairdraw: can't follow other-class: its history.json {reason}\n"
  })
}

test "a history with names counts toward turns, in the next draw and the one after" (seed: u64) {
  with_museums(prints("a", 4, first_id: 2), [], () => {
    write_named_histories()
    write_file("class", "ZOE\u{308} WOJCIK\nAnn\nyusuf okonkwo\n")
    expect draw_for("class", seed, "--after last-week").exit_code == 1
    expect works_in("out/draw-{seed}/02-ann") == ["cleveland-5"]

    // Zelda missed that draw, so her work was handed on without her name in its roster.
    Peers.cleveland = prints("a", 5, first_id: 2)
    write_file("class", "Zelda Quimby\nAnn\nBo\nZoë Wojcik\n")
    expect draw_for("class", seed +% 1, "--after out/draw-{seed}", out: "next").exit_code == 1
    expect works_in("next/draw-{seed +% 1}/03-bo") == ["cleveland-6"]

    // To follow the named histories too changes nothing.
    after_all = "--after first-week --after out/draw-{seed} --after last-week"
    expect draw_for("class", seed +% 1, after_all, out: "again").exit_code == 1
    expect files_in("again") == files_in("next")
  })
}

// ## Turkish names, whose aliases changed

// Has only the print that week 20 deals, and the three that week 2 does.
fn with_four_prints(scene: fn()) {
  with_museums(prints("a", 3) + [Item { id: 4, title: "Owl", year: 1700, image: "owl" }], [], scene)
}

// Gives this student two prints, and Bo one, in FOLDER/draw-2.
fn draw_week_2(student: Str, folder: Str) {
  write_file("class", "{student}\nBo\n")
  expect draw_for("class", 2, "--each 2", out: folder).exit_code == 1
  expect works_in("{folder}/draw-2").size == 3 and works_in("{folder}/draw-2/02-bo").size == 1
}

fn check_bo_is_next(student: Str, followed: Str) {
  write_file("class", "{student}\nBo\n")
  run = run_command("class next --seed 20 --medium print --period 1600..1799 --after {followed}")
  expect run.exit_code == 1 and works_in("next/draw-20/02-bo") == ["cleveland-4"]
}

// Puts Işık Yılmaz's week 2 in fresh/draw-2, and in former/ and named/ as earlier builds saved it.
fn write_each_form_of_week_2() {
  draw_week_2("Işık Yılmaz", "fresh")
  fresh = text_in("fresh/draw-2", "history.json")
  former = fresh.replace(between(fresh, `"alias":"`, `"`)[0], "15604946520082495044")
  named = former
    .replace(`"stet_version":2,`, "")
    .replace(`"alias":"15604946520082495044"`, `"student":"Işık Yılmaz"`)
    .replace(`"alias":"16121495812640063917"`, `"student":"Bo"`)
  write_file("former/history.json", former)
  write_file("named/history.json", named)
}

const forms_of_week_2: List<Text> = ["fresh/draw-2", "former", "named"]

fn followed_in(draw: Str) -> Int {
  json.parse(text_in(draw, "history.json")).at("followed").items().count()
}

test "a student with a Turkish name keeps her works when it's typed in capitals" {
  (was, is_now) = each(("Işık Yılmaz", "IŞIK YILMAZ"), ("Ali Demir", "ALİ DEMİR"))
  with_four_prints(() => {
    draw_week_2(was, "out")
    check_bo_is_next(is_now, "out/draw-2")
  })
}

test "a draw with a Turkish name is handed on once and still counts, whichever builds saved it" {
  (one, other) = (each(forms_of_week_2), each(forms_of_week_2))
  with_four_prints(() => {
    write_each_form_of_week_2()

    // She isn't in these rosters, and by draw 5 no history has her name either.
    expect draw_for("pair", 3, "--after {one}").exit_code == 1
    expect draw_for("pair", 4, "--after {other}").exit_code == 1
    expect draw_for("pair", 5, "--after out/draw-3 --after out/draw-4").exit_code == 1
    expect followed_in("out/draw-5") == 3
    check_bo_is_next("Işık Yılmaz", "out/draw-5")

    expect draw_for("pair", 6, "--after {one} --after {other}").exit_code == 1
    swapped = draw_for("pair", 6, "--after {other} --after {one}", out: "swapped")
    expect swapped.exit_code == 1 and files_in("swapped/draw-6") == files_in("out/draw-6")
    expect followed_in("out/draw-6") == 1
  })
}

test "a history with names counts for any spelling of one, and still does once it's handed on" {
  with_four_prints(() => {
    write_each_form_of_week_2()
    expect draw_for("pair", 3, "--after named {each("", "--after former")}").exit_code == 1
    check_bo_is_next(each("IŞIK YILMAZ", "İŞİK YİLMAZ"), each("named", "out/draw-3"))
  })
}

test "two classes' draws are both handed on, though they have the same seed and works" {
  with_four_prints(() => {
    write_each_form_of_week_2()
    draw_week_2("İpek", "other")
    run = draw_for("pair", 3, "--after other/draw-2 --after {each(forms_of_week_2)}")
    expect run.exit_code == 1 and followed_in("out/draw-3") == 2
    check_bo_is_next(each("Işık Yılmaz", "İpek"), "out/draw-3")
  })
}
