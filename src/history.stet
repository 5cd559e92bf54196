// Who was dealt what in earlier draws.
import json { Json }
import ./aliases { Alias }
import ./identity { Identity, KnownWorks }
import ./works { Museum, RecordId }

// The artist and title are kept as they were given, so that a saved history survives a change in
// how they're compared.
pub data Dealt {
  alias: Alias,
  museum: Museum,
  id: Int,
  artist: Text,
  title: Text,
  image_hash: Text,
}

pub fn Dealt.record_id(self) -> RecordId { RecordId { museum: @museum, number: @id } }

pub fn Dealt.artist_and_title(self) -> Text? { works.plain_artist_and_title(@artist, @title) }

fn Dealt.identity(self) -> Identity {
  Identity { record: @record_id(), artist_and_title: @artist_and_title(), image_hash: @image_hash }
}

// Two draws may have the same seed, so it takes the works to tell them apart.
pub data PastDraw is Json { seed: u64, works: List<Dealt> }

spec fn retells(newer: Dealt, older: Dealt) -> Bool {
  newer.museum == older.museum
    and newer.id == older.id
    and newer.artist == older.artist
    and newer.title == older.title
    and newer.image_hash == older.image_hash
    and (newer.alias == older.alias or aliases.replaces(newer.alias, older.alias))
}

// It has the same works, each under the same alias or the one that replaces it.
pub spec fn stands_for(newer: PastDraw, older: PastDraw) -> Bool {
  newer.seed == older.seed
    and newer.works.size == older.works.size
    and every at, was in older.works { retells(newer.works[at], was) }
}

fn PastDraw.replaces(self, older: PastDraw) -> Bool {
  claim result == (self != older and stands_for(self, older))

  if @seed != older.seed or @works.size != older.works.size or self == older { return false }
  for at, was in older.works {
    alias = @works[at].alias
    if @works[at] != (Dealt { ..was, alias }) { return false }
    if alias != was.alias and not aliases.replaces(alias, was.alias) { return false }
  }

  true
}

// An alias only stands for a student in the draws that have its seed.
data Recipient { seed: u64, stem: i128 }

fn Recipient.of(student: Str, seed: u64) -> Recipient {
  Recipient { seed, stem: aliases.stem(aliases.of(student, seed)) }
}

fn Recipient.former(student: Str, seed: u64) -> Recipient {
  Recipient { seed, stem: aliases.stem(aliases.former(student, seed)) }
}

// All the draws that a new one follows. One may be here both with and without former aliases.
pub type History {
  pub readonly draws: Set<PastDraw> = Set(),
  pub readonly known: KnownWorks,
  by_student: Map<Recipient, Set<RecordId>> = Map(),
}
  // It knows every work that was dealt, and their duplicates, and never turns away a new work.
  claim every work: Identity {
    @known.has(work) == any draw in @draws { repeats(work, draw.works) }
  }

  // An alias's stem is credited with just the records that were dealt under it.
  claim every key: Recipient {
    every id: RecordId {
      is_credited(@by_student, key, id)
        == any draw in @draws { gives(draw.seed, draw.works, key, id) }
    }
  }

spec fn repeats(work: Identity, earlier: [Dealt]) -> Bool {
  any dealt in earlier {
    work.record == dealt.record_id()
      or (dealt.artist_and_title() is some(words) and work.artist_and_title == words)
      or work.image_hash == dealt.image_hash
  }
}

spec fn is_credited(
  by_student: Map<Recipient, Set<RecordId>>,
  key: Recipient,
  id: RecordId,
) -> Bool {
  by_student.get(key) is some(own) and own.has(id)
}

spec fn gives(seed: u64, dealt: [Dealt], key: Recipient, id: RecordId) -> Bool {
  any work in dealt {
    key.seed == seed and key.stem == aliases.stem(work.alias) and work.record_id() == id
  }
}

pub fn History.new() -> History { History { known: KnownWorks.new() } }

pub fn History.add(edit self, draw: PastDraw) {
  claim every past: PastDraw { @draws.has(past) == ((old @draws).has(past) or past == draw) }

  if @draws.has(draw) { return }

  for at, dealt in draw.works {
    invariant every work: Identity {
      @known.has(work) == ((old @known).has(work) or repeats(work, draw.works[..at]))
    }

    invariant every key: Recipient {
      every id: RecordId {
        is_credited(@by_student, key, id)
          == (is_credited(old @by_student, key, id) or gives(draw.seed, draw.works[..at], key, id))
      }
    }

    @known.add(dealt.identity())
    recipient = Recipient { seed: draw.seed, stem: aliases.stem(dealt.alias) }
    @by_student.get_or_insert(recipient, Set()).add(dealt.record_id())
  }

  @draws.add(draw)
}

fn History.records_had(self, student: Str) -> Set<RecordId> {
  // A student has had just the records that each draw dealt under their alias for its seed, or
  // their former one.
  claim every draw in @draws {
    if Recipient.of(student, draw.seed) returns key {
      every id: RecordId {
        if gives(draw.seed, draw.works, key, id) { result.has(id) }
      }
    }
  }

  claim every draw in @draws {
    if Recipient.former(student, draw.seed) returns key {
      every id: RecordId {
        if gives(draw.seed, draw.works, key, id) { result.has(id) }
      }
    }
  }

  claim every id in result {
    any draw in @draws {
      if Recipient.of(student, draw.seed) returns key
          and Recipient.former(student, draw.seed) returns former {
        gives(draw.seed, draw.works, key, id) or gives(draw.seed, draw.works, former, id)
      }
    }
  }

  var had = Set<RecordId>()
  for draw in @draws {
    invariant every id: RecordId {
      had.has(id) == any done in @draws {
        not _rest.has(done)
          and (is_credited(@by_student, Recipient.of(student, done.seed), id)
            or is_credited(@by_student, Recipient.former(student, done.seed), id))
      }
    }

    if @by_student.get(Recipient.of(student, draw.seed)) is some(own) { had.add_all(own) }
    if @by_student.get(Recipient.former(student, draw.seed)) is some(own) { had.add_all(own) }
  }

  had
}

// A work counts once, however many of the draws gave it to this student.
pub fn History.works_had(self, student: Str) -> Size { @records_had(student).size }

fn not_replaced(draws: [PastDraw], others: [PastDraw]) -> List<PastDraw> {
  claim every draw: PastDraw {
    result.has(draw)
      == (draws.has(draw)
        and every other in others { other == draw or not stands_for(other, draw) })
  }

  draws.filter(draw => not others.any(other => other.replaces(draw)))
}

// Leaves out a draw that has former aliases, if it's also here with those that replace them.
pub fn History.draws_to_hand_on(self) -> List<PastDraw> {
  claim every draw in result { @draws.has(draw) }
  claim every draw in @draws {
    result.has(draw) or any newer in result { stands_for(newer, draw) }
  }

  // Only a draw that's sure to stay may take another's place.
  draws = @draws.keys()
  newest = not_replaced(draws, draws)
  not_replaced(draws, newest)
}

pub fn History.seeds(self) -> List<u64> { Set.of(@draws.map(draw => draw.seed)).keys().sorted() }
