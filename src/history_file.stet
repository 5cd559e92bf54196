// Reads and writes history.json. It has been saved in three forms, and all can still be followed:
// 1. Named. Each work has its student's name, and the file has no version. Each name becomes a
//    current alias as the file is read, so no History ever has one.
// 2. With former aliases (`aliases.former`), for which ı and İ were letters of their own. This is
//    version 2. It can't be upgraded, since that would take the names.
// 3. With current aliases (`aliases.of`), for which I, İ, ı and i are one letter. This is version 2
//    as well, and can't be told from form 2. The draws that it hands on may have either kind.
//
// So a student is looked up by both aliases (`aliases.all_of`), and a draw that arrives with both
// kinds is saved only once (handing_on.stet).
import json { Json }
import ./aliases { Alias }
import ./handing_on
import ./history { Dealt, History, PastDraw }
import ./picks { Pick }
import ./roster { Student }
import ./works { Museum }

// `followed` has every draw that this one follows, directly or not.
data Saved { draw: PastDraw, followed: List<PastDraw> }

Saved is Json {
  is_saved = true
  version = 2

  fn upgrade(take named: NamedSaved) -> Saved {
    // No draw is left out.
    claim result.draw == without_names(named.draw) and result.followed.size == named.followed.size
    claim every at, was in named.followed { result.followed[at] == without_names(was) }

    Saved { draw: without_names(named.draw), followed: named.followed.map(without_names) }
  }
}

// This is the named form, which counts as version 1.
data NamedSaved is Json { draw: NamedDraw, followed: List<NamedDraw> }
data NamedDraw { seed: u64, works: List<NamedDealt> }

data NamedDealt {
  student: Text,
  museum: Museum,
  id: Int,
  artist: Text,
  title: Text,
  image_hash: Text,
}

spec fn hands_on(dealt: Dealt, alias: Alias, named: NamedDealt) -> Bool {
  dealt.alias == alias
    and dealt.museum == named.museum
    and dealt.id == named.id
    and dealt.artist == named.artist
    and dealt.title == named.title
    and dealt.image_hash == named.image_hash
}

fn without_names(named: NamedDraw) -> PastDraw {
  // No work is lost or changed, and all that's left of a name is its alias.
  claim result.seed == named.seed and result.works.size == named.works.size
  claim every at, was in named.works {
    hands_on(result.works[at], aliases.of(was.student, named.seed), was)
  }

  PastDraw {
    seed: named.seed,
    works: named.works.map(dealt => Dealt {
      alias: aliases.of(dealt.student, named.seed),
      museum: dealt.museum,
      id: dealt.id,
      artist: dealt.artist,
      title: dealt.title,
      image_hash: dealt.image_hash,
    }),
  }
}

fn dealt_to(alias: Alias, pick: Pick) -> Dealt {
  Dealt {
    alias,
    museum: pick.work.museum,
    id: pick.work.id,
    artist: pick.work.artist,
    title: pick.work.title,
    image_hash: pick.image_hash,
  }
}

spec fn tells_of(dealt: Dealt, alias: Alias, pick: Pick) -> Bool {
  dealt.alias == alias
    and dealt.museum == pick.work.museum
    and dealt.id == pick.work.id
    and dealt.artist == pick.work.artist
    and dealt.title == pick.work.title
    and dealt.image_hash == pick.image_hash
}

pub fn entry(seed: u64, students: [Student], hands: [List<Pick>]) -> PastDraw {
  require hands.size == students.size

  // It has every work under its own student's alias, and no more.
  claim result.seed == seed and result.works.size == hands.sum(hand => hand.size)
  claim every seat, hand in hands {
    every pick in hand {
      any dealt in result.works { tells_of(dealt, aliases.of(students[seat].name, seed), pick) }
    }
  }

  // All that it has of a student is an alias. The rest comes from the museums.
  claim every dealt in result.works {
    any seat, hand in hands {
      any pick in hand { tells_of(dealt, aliases.of(students[seat].name, seed), pick) }
    }
  }

  var given = List<Dealt>()
  for seat, hand in hands {
    alias = aliases.of(students[seat].name, seed)
    for pick in hand { given.push(dealt_to(alias, pick)) }
  }

  PastDraw { seed, works: given }
}

// The followed draws are sorted, so that the order in which they were named leaves no trace.
pub fn encode(draw: PastDraw, earlier: History) -> Text {
  // The file holds this draw and just those that it follows. One is left out only for another that
  // stands for it.
  claim any saved: Saved {
    json.spells(result, saved)
      and saved.draw == draw
      and (every past in saved.followed { earlier.draws.has(past) })
      and every past in earlier.draws {
        saved.followed.has(past) or any kept in saved.followed { handing_on.stands_for(kept, past) }
      }
  }

  followed = handing_on.draws_from(earlier).sorted_by(past => (past.seed, json.encode(past)))
  json.encode(Saved { draw, followed })
}

pub table Problem | message: Str {
  no_folder       | "there's no such folder"
  not_folder      | "it's a file, and not a draw's folder"
  missing         | "it has no history.json, so it isn't a draw's folder, or was saved before draws kept a history"
  unreadable      | "its history.json can't be read"
  cut_short       | "its history.json is cut short"
  not_history     | "its history.json is damaged, or isn't a draw's history"
}

// Adds the draw that saved this file, and all those that it followed.
pub fn follow(edit earlier: History, contents: [u8]) {
  // A file that a draw wrote is accepted, and adds just the draws that it holds.
  claim every written: Saved {
    if json.spells(contents, written) {
      succeeds and every past: PastDraw {
        earlier.draws.has(past)
          == ((old earlier).draws.has(past) or past == written.draw or written.followed.has(past))
      }
    }
  }

  saved = json.decode_saved<Saved>(contents) catch _ {
    fail if is_cut_short(contents) { Problem.cut_short } else { Problem.not_history }
  }

  earlier.add(saved.draw)
  for at, draw in saved.followed {
    invariant every past: PastDraw {
      earlier.draws.has(past)
        == ((old earlier).draws.has(past) or past == saved.draw or saved.followed[..at].has(past))
    }

    earlier.add(draw)
  }
}

fn is_cut_short(contents: [u8]) -> Bool {
  whole_chars = contents.trim_partial_char()
  _ = json.decode_saved<Saved>(whole_chars) catch e {
    return e.cause == :not_json and e.offset == whole_chars.size
  }

  false
}
