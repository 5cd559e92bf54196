// Who was dealt what in earlier draws.
import ./works { Museum }

// The names are kept as they were given, so that a saved history survives a change in how they're
// compared.
pub data Dealt {
  student: Text,
  museum: Museum,
  id: Int,
  artist: Text,
  title: Text,
  image_hash: Text,
}

// Two draws may have the same seed, so it takes the works to tell them apart.
pub data PastDraw { seed: u64, works: List<Dealt> }
