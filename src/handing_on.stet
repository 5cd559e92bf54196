// Chooses the followed draws that a new history keeps. If a draw is known both with former aliases
// and with the current ones that replace them, only the second is handed on.
import ./aliases
import ./history { Dealt, History, PastDraw }

spec fn retells(current: Dealt, former: Dealt) -> Bool {
  current.museum == former.museum
    and current.id == former.id
    and current.artist == former.artist
    and current.title == former.title
    and current.image_hash == former.image_hash
    and (current.alias == former.alias or aliases.replaces(current.alias, former.alias))
}

// It has the same works, each under the same alias or the one that replaces it.
pub spec fn stands_for(current: PastDraw, former: PastDraw) -> Bool {
  current.seed == former.seed
    and current.works.size == former.works.size
    and every at, was in former.works { retells(current.works[at], was) }
}

fn supersedes(current: PastDraw, former: PastDraw) -> Bool {
  claim result == (current != former and stands_for(current, former))

  if current.seed != former.seed or current.works.size != former.works.size or current == former {
    return false
  }

  for at, was in former.works {
    alias = current.works[at].alias
    if current.works[at] != (Dealt { ..was, alias }) { return false }
    if alias != was.alias and not aliases.replaces(alias, was.alias) { return false }
  }

  true
}

fn not_superseded(draws: [PastDraw], others: [PastDraw]) -> List<PastDraw> {
  claim every draw: PastDraw {
    result.has(draw)
      == (draws.has(draw)
        and every other in others { other == draw or not stands_for(other, draw) })
  }

  draws.filter(draw => not others.any(other => supersedes(other, draw)))
}

pub fn draws_from(earlier: History) -> List<PastDraw> {
  claim every draw in result { earlier.draws.has(draw) }
  claim every draw in earlier.draws {
    result.has(draw) or any current in result { stands_for(current, draw) }
  }

  // Tails can match by chance, or in an edited file, so A may supersede B, and B supersede C,
  // though A doesn't stand for C. To drop every superseded draw would then lose C. So the first
  // pass finds the draws that are sure to stay, and only those may take another's place.
  draws = earlier.draws.keys()
  sure_to_stay = not_superseded(draws, draws)
  not_superseded(draws, sure_to_stay)
}
