// A slow, plain draw to compare the real one with. It holds both catalogs whole, and shares no code
// with the program. It uses a seed as the program does, so a change that gives an old seed new
// sets is noticed.
import random
import ./fake_museums { Item }

pub data Shelf { kind: Text, first: Int, last: Int }

pub fn Shelf.title(self) -> Text { "{@kind}s, {@first} to {@last}" }

pub data Request {
  seed: u64,
  students: List<Text>,
  per_student: Int,
  shelves: List<Shelf>,
  skips: List<(Text, Int)> = [],
  earlier_seeds: List<u64> = [],           // of all the draws that it follows, with any repeats
  earlier_cards: List<(Text, Card)> = [],  // what those dealt, and to whom
}

pub data Card { museum: Text, item: Item, shelf: Shelf }

pub data Outcome { hands: List<List<Card>>, summary: Text, report: Text, is_short: Bool }
pub data Stop { museum: Text, reason: Text }

// Cleveland is asked for a year more at each end.
fn listed(in_cleveland: [Item], in_chicago: [Item], shelf: Shelf) -> List<Card> {
  var cards = List<Card>()
  for item in in_cleveland {
    if item.kind == shelf.kind and shelf.first - 1 <= item.year <= shelf.last + 1 {
      cards.push(Card { museum: "cleveland", item, shelf })
    }
  }

  for item in in_chicago {
    if item.kind == shelf.kind and shelf.first <= item.year <= shelf.last {
      cards.push(Card { museum: "chicago", item, shelf })
    }
  }

  cards
}

// Returns the positions on the page that has this one. Chicago's pages start elsewhere in a search
// of more than 1,000, so a search that large mustn't repeat a record.
fn page_with(cards: [Card], position: Int) -> List<Int> {
  museum = cards[position].museum
  first = cards.find_where(card => card.museum == museum) else panic("the card is among them")
  start = first + (position - first) / 20 * 20
  List.filled_by(20, at => start + at).filter(at => at < cards.size and cards[at].museum == museum)
}

fn repeats_a_record(cards: [Card], seen: Set<Int>) -> Bool {
  Set.of(seen.map(at => "{cards[at].museum} {cards[at].item.id}")).size < seen.size
}

fn is_copy(a: Card, b: Card) -> Bool {
  if a.museum == b.museum and a.item.id == b.item.id { return true }
  a.item.title != "Untitled"
    and a.item.title.lower_ascii() == b.item.title.lower_ascii()
    and a.item.artist == b.item.artist
}

const unclear = "with unclear reuse terms"
const no_image = "with no usable image"
const dealt_before = "dealt before"
const duplicate = "already picked"
const outside = "outside the period"
const skipped = "skipped"

fn has_notice(item: Item) -> Bool {
  credit = item.credit_line().lower_ascii()
  item.notice is not none
    or ["©", "copyright", "all rights reserved"].any(words => credit.contains(words))
}

fn rejection(card: Card, deck: [Card], request: Request) -> Text? {
  item = card.item
  if request.skips.has((card.museum, item.id)) { return skipped }
  if not item.is_free or has_notice(item) { return unclear }
  if request.earlier_cards.any(((_, past)) => is_copy(past, card)) { return dealt_before }
  if deck.any(earlier => is_copy(earlier, card)) { return duplicate }
  if item.year < card.shelf.first or item.year > card.shelf.last { return outside }
  if item.image is none or item.image == "gone" { return no_image }
  if request.earlier_cards.any(((_, past)) => past.item.image == item.image) { return dealt_before }
  if deck.any(earlier => earlier.item.image == item.image) { return duplicate }
  none
}

// Each work that was drawn, with the reason if it was rejected.
type History = List<(Card, Text?)>

fn count_toward_fifty(history: History, museum: Str) -> Int {
  var count = 0
  for (card, reason) in history {
    if card.museum != museum { continue }
    if reason is none { count = 0 }
    if reason == unclear or reason == no_image { count += 1 }
    if reason == dealt_before and count > 0 { count -= 1 }
  }

  count
}

fn counted(rejected: [Text]) -> Text {
  var counts = List<Text>()
  for reason in [unclear, no_image, dealt_before, duplicate, outside, skipped] {
    if rejected.has(reason) { counts.push("{rejected.count(it => it == reason)} {reason}") }
  }

  if counts.is_empty() { "" } else { " (rejected: {counts.join(", ")})" }
}

fn works_had(student: Str, request: Request) -> Int {
  own = request.earlier_cards.filter(((name, _)) => name.lower_ascii() == student.lower_ascii())
  Set.of(own.map(((_, card)) => "{card.museum} {card.item.id}")).size
}

// Returns the seats of those who have had no works, then of those who have had one, and so on.
fn line_up(request: Request) -> List<Int> {
  var queue = List<Int>(), rng = random.stream(request.seed, 0)
  for count in 0..=request.earlier_cards.size {
    var tied = List<Int>()
    for seat, student in request.students {
      if works_had(student, request) == count { tied.push(seat) }
    }

    if tied.is_empty() { continue }
    first = rng.below(tied.size)
    queue += tied[first..] + tied[..first]
  }

  queue
}

pub fn draw(in_cleveland: [Item], in_chicago: [Item], request: Request) -> Outcome {
  seats = request.students.size
  wanted = seats * request.per_student
  var deck = List<Card>(), history: History = [], shortages = ""
  var summary = "Seed {request.seed}, {seats} student{if seats == 1 { "" } else { "s" }}"
  for at, (museum, number) in Set.of(request.skips).keys().sorted() {
    summary.add("{if at == 0 { "\nSkipping" } else { "," }} {museum}-{number}")
  }

  for at, seed in Set.of(request.earlier_seeds).keys().sorted() {
    summary.add("{if at == 0 { "\nAfter" } else { "," }} draw-{seed}")
  }

  summary.add("\n\n")
  for index, shelf in request.shelves {
    cards = listed(in_cleveland, in_chicago, shelf)
    var order = List.filled_by(cards.size, at => Int(at)), seen = Set<Int>()
    var rng = random.stream(request.seed, index + 1), picked = 0, rejected = List<Text>()
    for at in 0..cards.size {
      if picked == wanted { break }
      order.swap(at, at + rng.below(cards.size - at))
      card = cards[order[at]]
      seen.extend(page_with(cards, order[at]))
      if repeats_a_record(cards, seen) {
        fail Stop { museum: card.museum, reason: "its order changed" }
      }

      verdict = rejection(card, deck, request)
      history.push((card, verdict))
      if count_toward_fifty(history, card.museum) == 50 {
        fail Stop { museum: card.museum, reason: "50 of its works running couldn't be used" }
      }

      if verdict is some(reason) {
        rejected.push(reason)
      } else {
        deck.push(card)
        picked += 1
      }
    }

    summary.add("{shelf.title()}: {picked} of {wanted}, ")
    summary.add("drawn from {cards.size.with_commas()} listed{counted(rejected)}\n")
    if picked < wanted {
      shortages.add("  {shelf.title()}: {wanted - picked} short\n")
    }
  }

  is_short = not shortages.is_empty()
  summary.add(if is_short { "\nUnfilled:\n{shortages}" } else { "\nEvery category is filled.\n" })

  var hands = List.filled(seats, List<Card>())
  queue = line_up(request)
  for at, card in deck { hands[queue[at % seats]].push(card) }

  var report = copy summary
  for seat, hand in hands {
    report.add("\n{request.students[seat]}\n")
    for card in hand {
      report.add("  {card.shelf.title()}: {card.item.title} [{card.museum} {card.item.id}]\n")
    }
  }

  Outcome { hands, summary, report, is_short }
}
