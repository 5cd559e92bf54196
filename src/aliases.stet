// What a history has in place of a student's name. history_file.stet says which histories have
// current aliases, and which have former ones. They depend on every detail here, and on
// `roster.key` and `roster.caseless`.
import sha256
import ./roster

// It's a number, so it can't hold a name, or spell one by chance as hex could spell "Ada". JSON has
// an i128 in quotes, where other tools won't round it.
pub type Alias = i128

// Returns the current alias, which is the one to save. It can't be decoded, but anyone can check a
// guess by calling this. The seed gives a student another alias each week.
pub fn of(student: Str, seed: u64) -> Alias {
  (plain, replaced) = (of_key(roster.key(student), seed), former(student, seed))
  if plain == replaced { plain } else { stem(plain) * tail_modulus + tail_for(replaced) }
}

// This was the alias before I, İ, ı and i became one letter. It only differs from the current one
// for a name with an ı or İ.
pub fn former(student: Str, seed: u64) -> Alias { of_key(roster.caseless(student), seed) }

// Returns every alias that a saved draw may have for the student.
pub fn all_of(student: Str, seed: u64) -> [Alias; 2] {
  claim result[0] == of(student, seed) and result[1] == former(student, seed)

  [of(student, seed), former(student, seed)]
}

// An alias is a stem of 40 bits, which all of a name's spellings share, and a tail of 24. If it
// replaces a former alias, its tail says which, so that two histories' accounts of one draw can be
// matched without the names. A field for that would show whose name has an ı or İ.
const tail_modulus = 1 << 24

pub fn stem(alias: Alias) -> i128 { alias / tail_modulus }

pub fn replaces(current: Alias, replaced: Alias) -> Bool {
  current % tail_modulus == tail_for(replaced)
}

fn tail_for(replaced: Alias) -> i128 { hash("fairdraw alias\n{replaced}") % tail_modulus }

fn of_key(key: Str, seed: u64) -> Alias { hash("fairdraw student\n{seed}\n{key}") }

fn hash(text: Str) -> i128 {
  i128(sha256.sha256(text).be64(0) else panic("a digest has 32 bytes"))
}
