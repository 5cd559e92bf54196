import ./history { History }
import ./works { Work }

// Returns picks whose ids count up from 0, with `sizes[c]` of them in category c.
fn picks_of(sizes: [Int]) -> Picks {
  var made = Picks.new(History.new())
  for category, size in sizes {
    for _ in 0..size {
      id = made.all.size
      work = Work { museum: :cleveland, id, terms: :public_domain }
      expect made.offer(work, "{id}", category) is none
    }
  }

  made
}

fn ids(hands: [List<Pick>]) -> Text { "{hands.map(hand => hand.map(pick => pick.work.id))}" }

test "a full category gives everyone the same share" {
  expect ids(deal(picks_of([6]), [0, 1, 2])) == "[[0, 3], [1, 4], [2, 5]]"
}

test "whoever missed out on one short category is first in the next" {
  expect ids(deal(picks_of([2, 0, 2]), [1, 2, 0])) == "[[2], [0, 3], [1]]"
}

test "with no picks, everyone has an empty hand" {
  expect ids(deal(picks_of([]), [1, 0])) == "[[], []]"
}
