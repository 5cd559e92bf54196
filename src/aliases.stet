// What a history has in place of a student's name.
import sha256
import ./roster

// It's a number, so it can't hold a name, or spell one by chance as hex could spell "Ada". JSON has
// an i128 in quotes, where other tools won't round it.
pub type Alias = i128

// An alias can't be decoded, but anyone can check a guess by calling this. The seed gives a student
// another alias each week. Saved histories depend on every detail here, including `roster.key`.
pub fn of(student: Str, seed: u64) -> Alias {
  (plain, older) = (of_key(roster.key(student), seed), former(student, seed))
  if plain == older { plain } else { stem(plain) * tails + tail_for(older) }
}

// Older histories have this alias, which only differs for a name with an ı or İ.
pub fn former(student: Str, seed: u64) -> Alias { of_key(roster.former_key(student), seed) }

// An alias is a stem of 40 bits, which all of a name's spellings share, and a tail of 24. If it
// replaces a former alias, its tail says which, so that two histories' accounts of one draw can be
// matched without the names. A field for that would show whose name has an ı or İ.
const tails = 1 << 24

pub fn stem(alias: Alias) -> i128 { alias / tails }

pub fn replaces(newer: Alias, older: Alias) -> Bool { newer % tails == tail_for(older) }

fn tail_for(older: Alias) -> i128 { hash("fairdraw alias\n{older}") % tails }

fn of_key(key: Str, seed: u64) -> Alias { hash("fairdraw student\n{seed}\n{key}") }

fn hash(text: Str) -> i128 {
  i128(sha256.sha256(text).be64(0) else panic("a digest has 32 bytes"))
}
