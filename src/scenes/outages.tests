// Trouble at a museum may stop a draw, but mustn't change its sets.
import server/scenarios { Behavior, FakeResponse, Peers, main_host, set_peer, set_peer_behavior }
import ../fake_museums { FakeMuseums, Item, prints }
import ./helpers {
  Few, check_stopped, chicago_title, cleveland_title, draw_for, files_in, images_of, with_museums,
}

with scenarios
with Peers = FakeMuseums {}

test "a museum that fails stops the draw, and isn't taken for an empty one" {
  with_museums(prints("a", 2), prints("b", 2), () => {
    peer = each(fake_museums.peers)
    name = if peer.starts_with("cleveland") { "Cleveland Museum" } else { "Institute of Chicago" }
    set_peer_behavior(peer, each(Behavior { response: :status(503) }, Behavior { body: "\{}" }))
    run = draw_for("class", 1)
    expect run.exit_code == 3 and run.stdout == "" and run.stderr.contains(name)
    expect files_in("out").is_empty()
  })
}

test "a museum that can't be reached stops the draw, and leaves nothing behind" {
  with_museums(prints("a", 1), prints("b", 2), () => {
    set_peer(each(fake_museums.peers), each(:down, :drop, :stall, :status(403)))
    expect draw_for("class", 1).exit_code == 3
    expect main_host().edit_disk(disk => not disk.is_folder("out/.unfinished-draw"))
    expect files_in("out").is_empty()
  })
}

// ## Counts and pages

test "a count that's negative or impossibly large stops the draw" {
  with_museums([], prints("b", 3), () => {
    total = each(-1, 1 << 56)
    set_peer_behavior("cleveland", Behavior { body: "\{\"info\": \{\"total\": {total}}}" })
    run = draw_for("class", 1)
    expect run.exit_code == 3 and run.stderr.contains("count")
  })
}

test "a collection that changes between its count and a page stops the draw" {
  Peers.grows = each("cleveland", "chicago")
  in_cleveland = prints("a", if Peers.grows == "cleveland" { 40 } else { 0 }, first_id: 100)
  in_chicago = prints("b", if Peers.grows == "chicago" { 40 } else { 0 }, first_id: 100)
  with_museums(in_cleveland, in_chicago, () => {
    run = draw_for("class", 1)
    expect run.exit_code == 3 and run.stderr.contains("may have just changed")
    expect files_in("out").is_empty()
  })
}

test "a record that's on two pages stops the draw, and a steady order fills it" {
  is_steady = each(false, true)
  var items = prints("a", 60)
  if not is_steady { items[25] = items[5] }
  with_museums(items, [], () => {
    run = draw_for("pair", 1, "--each 30")
    if is_steady {
      expect run.exit_code == 0 and run.stdout.contains(": 60 of 60, ")
    } else {
      check_stopped(run, cleveland_title)
      expect run.stderr.contains("its order changed")
    }
  })
}

type Position = Int where 0 <= it < 70

test "a draw stops just when the pages that it needs have one record at two positions" (
  from: Position,
  to: Position,
  is_in_chicago: Bool,
  seed: u64,
) {
  steady = prints("a", 71)  // The last stays put, since Chicago's count gives it as the highest id.
  with_museums([], [], () => {
    if is_in_chicago { Peers.chicago = steady } else { Peers.cleveland = steady }
    expect draw_for("pair", seed, out: "calm").exit_code == 0
    needed = Peers.pages_sent.flat_map(page => copy page)

    // Only its number shows that this is the same record.
    again = Item { ..steady[to], id: steady[from].id }
    if is_in_chicago { Peers.chicago[to] = again } else { Peers.cleveland[to] = again }
    Peers.pages_sent = []
    run = draw_for("pair", seed)
    expect Peers.pages_sent.sum(page => page.size) <= needed.size
    if from != to and needed.has(steady[from]) and needed.has(steady[to]) {
      check_stopped(run, if is_in_chicago { chicago_title } else { cleveland_title })
      expect run.stderr.contains("its order changed")
    } else {
      expect run.exit_code == 0
    }
  })
}

test "one record may be in two categories' searches, and one number in both museums'" {
  items = prints("a", 2) + prints("a", 2).map(item => Item { ..item, kind: "Drawing" })
  with_museums(items, prints("b", 2), () => {
    expect draw_for("pair", 1, "--medium drawing").exit_code == 0
  })
}

// ## Images

fn redirect(location: Str) -> FakeResponse {
  FakeResponse { status: 302, headers: [("location", location)] }
}

fn labeled(label: Str, body: [u8]) -> FakeResponse {
  FakeResponse { headers: [("content-type", label)], binary_body: copy body }
}

test "a redirect to a 404, or a page that's labeled as a JPEG, stops the draw" {
  Peers.mishaps[0] = each(redirect("/gone"), labeled("image/jpeg", "<html>Back soon</html>"))
  with_museums(prints("a", 10), [], () => {
    run = draw_for("pair", 1)
    check_stopped(run, cleveland_title)
    expect run.stderr.contains("--skip cleveland-3 ")
  })
}

test "after a redirect to passing trouble, an image is asked for at its own address again" {
  Peers.mishaps[0] = redirect("/closed")
  Peers.mishaps[1] = FakeResponse { status: each(429, 500, 502, 503, 504) }
  with_museums(prints("a", 10), [], () => {
    expect draw_for("pair", 1).exit_code == 0
    expect Peers.images_asked == ["a2", "closed", "a2", "a8"]
  })
}

test "a work whose image is a PNG is replaced" {
  Peers.mishaps[0] = labeled("image/png", concat([[0x89], "PNG\r\n\u{1a}\n\0\0\0\rIHDR"]))
  with_museums(prints("a", 10), [], () => {
    run = draw_for("pair", 1)
    expect run.exit_code == 0 and run.stdout.contains("(rejected: 1 with no usable image)")
  })
}

test "up to three redirects lead to an image, and a fourth stops the draw" {
  hops = each(1, 2, 3, 4)
  for hop in 0..hops { Peers.mishaps[hop] = redirect("/hop{hop + 1}") }
  with_museums(prints("a", 10), [], () => {
    run = draw_for("pair", 1)
    if hops == 4 { return check_stopped(run, cleveland_title) }
    expect run.exit_code == 0 and images_of("out/draw-1", "02-bo") == ["hop{hops}"]
  })
}

table Label | text: Str {
  jpeg      | "image/jpeg"
  png       | "image/png"
  html      | "text/html"
  unknown   | "application/octet-stream"
}

// During an outage, an image's address leads through any redirects to an ending that isn't an
// image.
data Outage { hops: Hops, ending: Ending }
type Hops = List<Hop> where it.size <= 4
type Hop = onward | to_itself
type Ending = missing | withdrawn | status(Status) | page(Label, Text) | part(Label, Few)
type Status = Int where 200 <= it <= 599

fn Outage.replies(self, image: Str) -> List<FakeResponse> {
  last = match @ending {
    :missing => FakeResponse { status: 404 }
    :withdrawn => FakeResponse { status: 410 }
    :status(status) => FakeResponse { status }
    :page(label, text) => labeled(label.text, "<{text}")
    :part(label, size) => labeled(label.text, fake_museums.jpeg_of(image)[..size])
  }

  // With no redirect, these would be the museum's own word that the image is gone.
  hops: List<Hop> = if @hops.is_empty() and last.status is 404 | 410 { [:onward] } else { @hops }
  hops.map(hop => redirect(if hop is :onward { "/closed" } else { "/{image}" })) + [last]
}

test "any outage at any image stops the draw or leaves its files as they'd have been" (
  outage: Outage,
  earlier: Few,
) {
  with_museums(prints("a", 10), [], () => {
    expect draw_for("pair", 1, "--each 3", out: "calm").exit_code == 0
    for at, reply in outage.replies(Peers.images_asked[earlier]) {
      Peers.mishaps[earlier + at] = reply
    }

    Peers.images_asked = []
    run = draw_for("pair", 1, "--each 3")
    if run.exit_code == 0 {
      expect files_in("out") == files_in("calm")
    } else {
      check_stopped(run, cleveland_title)
    }
  })
}

test "a 503 at every other call changes no file, and only five in a row stop the draw" {
  last_image_failures = each(1, 4, 5)
  with_museums(prints("a", 100), [], () => {
    expect draw_for("pair", 1, "--each 50", out: "calm").exit_code == 0
    for image in 0..99 { Peers.mishaps[2 * image] = FakeResponse { status: 503 } }
    for failure in 0..last_image_failures {
      Peers.mishaps[2 * 99 + failure] = FakeResponse { status: 503 }
    }

    last_image = Peers.images_asked[99]
    Peers.images_asked = []
    run = draw_for("pair", 1, "--each 50")
    if last_image_failures < 5 {
      expect run.exit_code == 0 and files_in("out") == files_in("calm")
    } else {
      check_stopped(run, cleveland_title)
      expect Peers.images_asked.count(image => image == last_image) == 5
    }
  })
}

// ## What the teacher is told of an image

test "an image that stops the draw is named" {
  with_museums(prints("a", 1, first_id: 77), [], () => {
    set_peer("cleveland-images", :status(403))
    run = draw_for("class", 1)
    expect run.exit_code == 3 and run.stderr.contains("Museum of Art: the image of work 77: ")
  })
}

// Checks all that's printed when the image of Cleveland's only work stops the draw.
fn check_reason(reason: Str) {
  run = draw_for("pair", 1)
  check_stopped(run, cleveland_title)
  expect run.stderr == """
    Seed 1
    Drawing 1 of 1: Prints, 1400 to 1599
    fairdraw: {cleveland_title}: the image of work 1: {reason}. Try again, and add --skip cleveland-1 if it keeps failing.

    """
}

const bad_redirect = "it was redirected to another site, or in a way that can't be followed"

test "a redirect to another host is explained in a teacher's words" {
  Peers.mishaps[0] = redirect("https://elsewhere.example/a0")
  with_museums(prints("a", 1), [], () => check_reason(bad_redirect))
}

test "every kind of bad reply for an image is explained in a teacher's words, and in no others" {
  cases: List<(List<FakeResponse>, Text)> = [
    ([redirect("/hop"), redirect("https://elsewhere.example/a0")], bad_redirect),
    (List.filled(4, redirect("/a0")), bad_redirect),
    (List.filled(2, FakeResponse { status: 302 }), bad_redirect),
    ([redirect("/gone")], "it was redirected to an address that has nothing"),
    ([FakeResponse { status: 403 }], "the museum didn't send it (error 403)"),
    (List.filled(5, FakeResponse { status: 503 }), "the museum didn't send it (error 503)"),
    (
      [labeled("image/jpeg", "<html>Back soon</html>")],
      "the museum sent something else in its place",
    ),
    ([labeled("image/jpeg", [0xff, 0xd8, 0xff])], "it was cut short"),
  ]
  (replies, reason) = each(cases)
  for at, reply in replies { Peers.mishaps[at] = reply }
  with_museums(prints("a", 1), [], () => check_reason(reason))
}

test "an image host that doesn't answer is explained in a teacher's words, and in no others" {
  with_museums(prints("a", 1), [], () => {
    set_peer("cleveland-images", each(:down, :drop, :stall))
    check_reason("the museum couldn't be reached")
  })
}
