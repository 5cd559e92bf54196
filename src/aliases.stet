// What a history has in place of a student's name.
import sha256
import ./roster

// It's a number, so it can't hold a name, or spell one by chance as hex could spell "Ada". JSON has
// an i128 in quotes, where other tools won't round it.
pub type Alias = i128

// An alias can't be decoded, but anyone can check a guess by calling this. The seed gives a student
// another alias each week. Saved histories depend on every detail here, including `roster.key`.
pub fn of(student: Str, seed: u64) -> Alias {
  digest = sha256.sha256("fairdraw student\n{seed}\n{roster.key(student)}")
  i128(digest.be64(0) else panic("a digest has 32 bytes"))
}
