// What a history has in place of a student's name.
import json { QuotedInt }
import sha256
import ./roster

// It's a number, so it can't hold a name, or spell one by chance as hex could spell "Ada". JSON has
// it in quotes, since many tools would round it.
pub type Alias = QuotedInt

// An alias can't be decoded, but anyone can check a guess by calling this. The seed gives a student
// another alias each week. Saved histories depend on every detail here, including `roster.key`.
pub fn of(student: Str, seed: u64) -> Alias {
  digest = sha256.sha256("fairdraw student\n{seed}\n{roster.key(student)}")
  first_bits = digest.be64(0) else panic("a digest has 32 bytes")
  QuotedInt(Int(first_bits >> 1))
}
