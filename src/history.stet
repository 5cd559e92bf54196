// Who was dealt what in earlier draws.
import json { Json }
import ./aliases { Alias }
import ./identity { Identity, KnownWorks }
import ./works { Museum, RecordId }

// The artist and title are kept as they were given, so that a saved history survives a change in
// how they're compared.
pub data Dealt {
  alias: Alias,
  museum: Museum,
  id: Int,
  artist: Text,
  title: Text,
  image_hash: Text,
}

pub fn Dealt.record_id(self) -> RecordId { RecordId { museum: @museum, number: @id } }

pub fn Dealt.artist_and_title(self) -> Text? { works.plain_artist_and_title(@artist, @title) }

fn Dealt.identity(self) -> Identity {
  Identity { record: @record_id(), artist_and_title: @artist_and_title(), image_hash: @image_hash }
}

// Two draws may have the same seed, so it takes the works to tell them apart.
pub data PastDraw is Json { seed: u64, works: List<Dealt> }

// An alias only stands for a student in the draws that have its seed.
data Recipient { seed: u64, stem: i128 }

fn Recipient.of(alias: Alias, seed: u64) -> Recipient {
  Recipient { seed, stem: aliases.stem(alias) }
}

// All the draws that a new one follows. One may be here twice, under different aliases.
pub type History {
  pub readonly draws: Set<PastDraw> = Set(),
  pub readonly known: KnownWorks,
  by_student: Map<Recipient, Set<RecordId>> = Map(),
}
  // It knows every work that was dealt, and their duplicates, and never turns away a new work.
  claim every work: Identity {
    @known.has(work) == any draw in @draws { repeats(work, draw.works) }
  }

  // An alias's stem is credited with just the records that were dealt under it.
  claim every key: Recipient {
    every id: RecordId {
      is_credited(@by_student, key, id)
        == any draw in @draws { gives(draw.seed, draw.works, key, id) }
    }
  }

spec fn repeats(work: Identity, earlier: [Dealt]) -> Bool {
  any dealt in earlier {
    work.record == dealt.record_id()
      or (dealt.artist_and_title() is some(words) and work.artist_and_title == words)
      or work.image_hash == dealt.image_hash
  }
}

spec fn is_credited(
  by_student: Map<Recipient, Set<RecordId>>,
  key: Recipient,
  id: RecordId,
) -> Bool {
  by_student.get(key) is some(own) and own.has(id)
}

spec fn gives(seed: u64, dealt: [Dealt], key: Recipient, id: RecordId) -> Bool {
  any work in dealt {
    key.seed == seed and key.stem == aliases.stem(work.alias) and work.record_id() == id
  }
}

pub fn History.new() -> History { History { known: KnownWorks.new() } }

pub fn History.add(edit self, draw: PastDraw) {
  claim every past: PastDraw { @draws.has(past) == ((old @draws).has(past) or past == draw) }

  if @draws.has(draw) { return }

  for at, dealt in draw.works {
    invariant every work: Identity {
      @known.has(work) == ((old @known).has(work) or repeats(work, draw.works[..at]))
    }

    invariant every key: Recipient {
      every id: RecordId {
        is_credited(@by_student, key, id)
          == (is_credited(old @by_student, key, id) or gives(draw.seed, draw.works[..at], key, id))
      }
    }

    @known.add(dealt.identity())
    recipient = Recipient.of(dealt.alias, draw.seed)
    @by_student.get_or_insert(recipient, Set()).add(dealt.record_id())
  }

  @draws.add(draw)
}

fn History.records_had(self, student: Str) -> Set<RecordId> {
  // A student has had just the records that some draw dealt under one of their aliases for it.
  claim every id: RecordId {
    result.has(id) == any draw in @draws {
      any alias in aliases.all_of(student, draw.seed) {
        gives(draw.seed, draw.works, Recipient.of(alias, draw.seed), id)
      }
    }
  }

  var had = Set<RecordId>()
  for draw in @draws {
    invariant every id: RecordId {
      had.has(id) == any done in @draws {
        not _rest.has(done) and @credits(aliases.all_of(student, done.seed), done.seed, id)
      }
    }

    @add_credited(edit had, aliases.all_of(student, draw.seed), draw.seed)
  }

  had
}

spec fn History.credits(self, own: [Alias], seed: u64, id: RecordId) -> Bool {
  any alias in own { is_credited(@by_student, Recipient.of(alias, seed), id) }
}

// Adds the records that were dealt under any of these aliases, in the draws that have this seed.
fn History.add_credited(self, edit had: Set<RecordId>, own: [Alias], seed: u64) {
  claim every id: RecordId {
    had.has(id) == ((old had).has(id) or @credits(own, seed, id))
  }

  for alias in own {
    if @by_student.get(Recipient.of(alias, seed)) is some(records) { had.add_all(records) }
  }
}

// A work counts once, however many of the draws gave it to this student.
pub fn History.works_had(self, student: Str) -> Size { @records_had(student).size }

pub fn History.seeds(self) -> List<u64> { Set.of(@draws.map(draw => draw.seed)).keys().sorted() }
