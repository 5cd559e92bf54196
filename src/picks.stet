// The works that have been accepted for the class. Whatever the draw proposes, only a reusable work
// that duplicates no earlier pick, and nothing in the history, gets in.
import ./history { Dealt, History }
import ./works { Museum, Work }

pub data Pick {
  work: Work,
  name: Text?,       // the work's `name()`
  image_hash: Text,  // the SHA-256 of its image
  category: Size,    // its category's position in the draw
}

pub spec fn is_same_work(a: Pick, b: Pick) -> Bool {
  (a.work.museum == b.work.museum and a.work.id == b.work.id)
    or a.image_hash == b.image_hash
    or (a.name is not none and a.name == b.name)
}

spec fn has_record_or_name(work: Work, name: Text?, dealt: Dealt) -> Bool {
  (work.museum == dealt.museum and work.id == dealt.id)
    or (name is not none and name == dealt.name())
}

// The work, or a duplicate of it, was dealt in one of the history's draws.
pub spec fn was_dealt(pick: Pick, history: History) -> Bool {
  any draw in history.draws {
    any dealt in draw.works {
      has_record_or_name(pick.work, pick.name, dealt) or pick.image_hash == dealt.image_hash
    }
  }
}

pub type Picks {
  pub readonly history: History,
  pub readonly all: List<Pick> = [],
  ids: Set<(Museum, Int)> = Set(),
  names: Set<Text> = Set(),
  image_hashes: Set<Text> = Set(),
}
  claim every pick in @all { pick.work.terms == :public_domain }
  claim every pick in @all { pick.name == pick.work.name() }
  claim every pick in @all { not was_dealt(pick, @history) }
  claim every j in 0..@all.size {
    every i in 0..j { not is_same_work(@all[i], @all[j]) }
  }
  claim every j in 0..@all.size {
    every i in 0..j { @all[i].category <= @all[j].category }
  }
  claim every pick in @all {
    @ids.has((pick.work.museum, pick.work.id))
      and @image_hashes.has(pick.image_hash)
      and if pick.name is some(name) { @names.has(name) }
  }

  // The sets hold nothing else, so they never turn away a new work.
  claim every id in @ids {
    any pick in @all { id == (pick.work.museum, pick.work.id) }
  }
  claim every name in @names {
    any pick in @all { pick.name == name }
  }
  claim every hash in @image_hashes {
    any pick in @all { pick.image_hash == hash }
  }

pub type Refusal = unclear_terms | dealt_before | duplicate

pub fn Picks.new(take history: History) -> Picks {
  claim result.all.is_empty() and identical(result.history, old history)

  Picks { history }
}

// Says why a work can't be picked, as far as that's known without fetching its image.
pub fn Picks.refusal(self, work: Work) -> Refusal? {
  claim (result == :unclear_terms) == (work.terms != :public_domain)
  claim if work.terms == :public_domain {
    (result == :dealt_before) == any draw in @history.draws {
      any dealt in draw.works { has_record_or_name(work, work.name(), dealt) }
    }
  }

  claim if result == :duplicate {
    any pick in @all {
      (pick.work.museum == work.museum and pick.work.id == work.id)
        or (pick.name is not none and pick.name == work.name())
    }
  }

  @refusal_by_name(work, work.name())
}

fn Picks.refusal_by_name(self, work: Work, name: Text?) -> Refusal? {
  if work.terms != :public_domain { return :unclear_terms }
  if @history.records.has(work.record_id()) { return :dealt_before }
  if name is some(known) and @history.names.has(known) { return :dealt_before }
  if @ids.has((work.museum, work.id)) { return :duplicate }
  if name is some(known) and @names.has(known) { return :duplicate }
  none
}

// Adds the work, or says why not. Categories are filled one after another.
pub fn Picks.offer(edit self, take work: Work, take image_hash: Text, category: Size) -> Refusal? {
  require if @all.last() is some(latest) { latest.category <= category }
  claim identical(@history, old @history)
  claim if result is not none { @all == old @all }
  spec offered = Pick {
    work: old work,
    name: (old work).name(),
    image_hash: old image_hash,
    category,
  }

  claim if result is none { @all == old @all + [offered] }

  // A refusal always has the reason that it gives.
  claim (result == :unclear_terms) == (offered.work.terms != :public_domain)
  claim if result == :dealt_before { was_dealt(offered, @history) }
  claim if result == :duplicate {
    any pick in old @all { is_same_work(pick, offered) }
  }

  name = work.name()
  if @refusal_by_name(work, name) is some(refusal) { return refusal }
  if @history.image_hashes.has(image_hash) { return :dealt_before }
  if @image_hashes.has(image_hash) { return :duplicate }

  @ids.add((work.museum, work.id))
  @image_hashes.add(image_hash)
  if name is some(known) { @names.add(known) }
  @all.push(Pick { work, name, image_hash, category })
  none
}
