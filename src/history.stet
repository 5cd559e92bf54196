// Who was dealt what in earlier draws.
import json { Json }
import ./roster
import ./works { Museum, RecordId }

// The names are kept as they were given, so that a saved history survives a change in how they're
// compared.
pub data Dealt {
  student: Text,
  museum: Museum,
  id: Int,
  artist: Text,
  title: Text,
  image_hash: Text,
}

pub fn Dealt.record_id(self) -> RecordId { RecordId { museum: @museum, number: @id } }

pub fn Dealt.name(self) -> Text? { works.shared_name(@artist, @title) }

// Two draws may have the same seed, so it takes the works to tell them apart.
pub data PastDraw is Json { seed: u64, works: List<Dealt> }

// All the draws that a new one follows, each once.
pub type History {
  pub readonly draws: Set<PastDraw> = Set(),
  pub readonly records: Set<RecordId> = Set(),
  pub readonly names: Set<Text> = Set(),
  pub readonly image_hashes: Set<Text> = Set(),
  by_student: Map<Text, Set<RecordId>> = Map(),
}

pub fn History.new() -> History { History {} }

pub fn History.add(edit self, take draw: PastDraw) {
  if @draws.has(draw) { return }

  for dealt in draw.works {
    @records.add(dealt.record_id())
    @image_hashes.add(dealt.image_hash)
    if dealt.name() is some(name) { @names.add(name) }
    @by_student.get_or_insert(roster.key(dealt.student), Set()).add(dealt.record_id())
  }

  @draws.add(draw)
}

// A work counts once, however many of the draws gave it to this student.
pub fn History.works_had(self, student: Str) -> Size {
  @by_student.get(roster.key(student))?.size else 0
}

pub fn History.seeds(self) -> List<u64> { Set.of(@draws.map(draw => draw.seed)).keys().sorted() }
