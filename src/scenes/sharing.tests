// A new history can be shared, since it has no student's name.
import json
import server/scenarios { Peers, write_file }
import ../fake_museums { FakeMuseums, Item, prints }
import ./helpers { copy_history, draw_for, files_in, text_in, with_museums, works_in }
import ./old_forms { write_named_histories }

with scenarios
with Peers = FakeMuseums {}

const name_parts: List<Text> = ["zelda", "quimby", "yusuf", "okonkwo", "zoë", "wojcik"]

fn names_in(contents: [u8]) -> List<Text> {
  name_parts.filter(part => contents.lower_ascii().contains(part))
}

test "a history names nobody, and is all that another teacher needs" {
  with_museums(prints("a", 6), [], () => {
    write_file("hers", "Zelda Quimby\nYusuf Okonkwo\n")
    expect draw_for("hers", 1).exit_code == 0
    first = files_in("out/draw-1")
    expect names_in(first["history.json"]).is_empty()
    expect names_in(first["report.txt"]) == ["zelda", "quimby", "yusuf", "okonkwo"]
    expect names_in(first["01-zelda-quimby/index.html"]) == ["zelda", "quimby"]
    expect names_in(first["02-yusuf-okonkwo/index.html"]) == ["yusuf", "okonkwo"]

    copy_history("out/draw-1", "other-class")
    write_file("his", "Zoë Wojcik\n")
    run = draw_for("his", 2, "--each 5 --after other-class")
    expect run.exit_code == 1 and run.stdout.lines()[1] == "After draw-1"
    expect run.stdout.contains("4 of 5, drawn from 6 listed (rejected: 2 dealt before)")
    second = files_in("out/draw-2")
    expect second.has("history.json") and second.has("report.txt")
    for path, contents in second {
      keeps_names = path is "report.txt" | "01-zoe-wojcik/index.html"
      expect names_in(contents).join(" ") == if keeps_names { "zoë wojcik" } else { "" }
    }
  })
}

test "a history with names is handed on without them" {
  with_museums(prints("a", 9, first_id: 2), [], () => {
    write_named_histories()
    before = files_in("last-week")
    third = draw_for("three", 3, "--each 2 --after last-week")
    expect third.exit_code == 0 and third.stdout.lines()[1] == "After draw-1, draw-2"
    expect works_in("out/draw-3") == [10, 5, 6, 7, 8, 9].map(id => "cleveland-{id}")
    expect names_in(text_in("out/draw-3", "history.json")).is_empty()
    expect files_in("last-week") == before

    fourth = draw_for("three", 4, "--after out/draw-3")
    expect fourth.exit_code == 1 and fourth.stdout.lines()[1] == "After draw-1, draw-2, draw-3"
    expect fourth.stdout.contains("0 of 3, drawn from 9 listed (rejected: 9 dealt before)")
  })
}

test "an artist and a title stay in the history, even if students have those names" {
  with_museums([Item { id: 1, title: "Judith", image: "judith" }], [], () => {
    write_file("pair", "Ada Quill\nJudith\n")
    expect draw_for("pair", 1).exit_code == 1
    Peers.chicago = [Item { id: 7, title: "Judith", image: "seven" }]
    expect draw_for("pair", 2, "--after out/draw-1").stdout.contains("(rejected: 2 dealt before)")
  })
}

fn without_aliases(saved: Str) -> Text {
  saved.split_text(`"alias":"`).map(part => part.trim_chars(ascii_set("0123456789"))).join("")
}

fn check_only_digits_differ(new: Str, left: Str) {
  with_museums(prints("a", 9), [], () => {
    write_named_histories()
    expect draw_for("pair", 3, "--after last-week").exit_code == 0

    renamed = text_in("last-week", "history.json").replace(`"Zelda Quimby"`, json.quote(left))
    write_file("renamed/history.json", renamed)
    write_file("pair", "A{new.replace("\n", "").replace("\r", "")}\nBo\n")
    expect draw_for("pair", 3, "--after renamed", out: "next").exit_code == 0
    expect without_aliases(text_in("next/draw-3", "history.json"))
      == without_aliases(text_in("out/draw-3", "history.json"))
  })
}

test "whatever the students are called, only the aliases' digits differ" (new: Text, left: Text) {
  check_only_digits_differ(new, left)
}

test "a history doesn't show whose name has a Turkish I" { check_only_digits_differ("lİ", "Işık") }
