// Who was dealt what in earlier draws.
import json { Json }
import ./works { Museum }

// The names are kept as they were given, so that a saved history survives a change in how they're
// compared.
pub data Dealt {
  student: Text,
  museum: Museum,
  id: Int,
  artist: Text,
  title: Text,
  image_hash: Text,
}

// Two draws may have the same seed, so it takes the works to tell them apart.
pub data PastDraw is Json { seed: u64, works: List<Dealt> }

// All the draws that a new one follows, each once.
pub type History { pub readonly draws: Set<PastDraw> = Set() }

pub fn History.new() -> History { History {} }

pub fn History.add(edit self, take draw: PastDraw) { @draws.add(draw) }

pub fn History.seeds(self) -> List<u64> { Set.of(@draws.map(draw => draw.seed)).keys().sorted() }
