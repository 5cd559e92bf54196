// The works that have been accepted for the class. Whatever the draw proposes, only a reusable work
// that duplicates no earlier pick, and nothing in the history, gets in.
import ./history { Dealt, History }
import ./identity { Identity, KnownWorks, overlap }
import ./reuse { Terms }
import ./works { Work }

pub data Pick {
  work: Work,
  artist_and_title: Text?,  // the work's, as they're compared
  image_hash: Text,         // the SHA-256 of its image
  category: Size,           // its category's position in the draw
}

fn Pick.identity(self) -> Identity {
  Identity {
    record: @work.record_id(),
    artist_and_title: @artist_and_title,
    image_hash: @image_hash,
  }
}

pub spec fn is_same_work(a: Pick, b: Pick) -> Bool {
  (a.work.museum == b.work.museum and a.work.id == b.work.id)
    or a.image_hash == b.image_hash
    or (a.artist_and_title is not none and a.artist_and_title == b.artist_and_title)
}

spec fn matches_without_image(work: Work, artist_and_title: Text?, dealt: Dealt) -> Bool {
  (work.museum == dealt.museum and work.id == dealt.id)
    or (artist_and_title is not none and artist_and_title == dealt.artist_and_title())
}

// The work, or a duplicate of it, was dealt in one of the history's draws.
pub spec fn was_dealt(pick: Pick, history: History) -> Bool {
  any draw in history.draws {
    any dealt in draw.works {
      matches_without_image(pick.work, pick.artist_and_title, dealt)
        or pick.image_hash == dealt.image_hash
    }
  }
}

pub type Picks {
  pub readonly history: History,
  pub readonly all: List<Pick> = [],
  known: KnownWorks,
}
  claim every pick in @all { pick.work.terms == :public_domain }
  claim every pick in @all { pick.artist_and_title == pick.work.artist_and_title() }
  claim every pick in @all { not was_dealt(pick, @history) }
  claim every j in 0..@all.size {
    every i in 0..j { not is_same_work(@all[i], @all[j]) }
  }
  claim every j in 0..@all.size {
    every i in 0..j { @all[i].category <= @all[j].category }
  }

  // It knows every pick, and their duplicates, and never turns away a new work.
  claim every work: Identity {
    @known.has(work) == any pick in @all { overlap(pick.identity(), work) }
  }

// Why a drawn work isn't picked. The summary lists the reasons in this order.
pub table Rejection | reason: Str {
  unclear_terms     | "with unclear reuse terms"
  no_image          | "with no usable image"
  dealt_before      | "dealt before"
  duplicate         | "already picked"
  other_period      | "outside the period"
  skipped           | "skipped"
}

// These are the reasons that Picks itself can give.
pub type Refusal = Rejection where it is :unclear_terms | :dealt_before | :duplicate

pub fn Picks.new(take history: History) -> Picks {
  claim result.all.is_empty() and identical(result.history, old history)

  Picks { history, known: KnownWorks.new() }
}

// Says why a work can't be picked, as far as that's known without fetching its image.
pub fn Picks.refusal(self, work: Work) -> Refusal? {
  claim (result == :unclear_terms) == (work.terms != :public_domain)
  claim if work.terms == :public_domain {
    (result == :dealt_before) == any draw in @history.draws {
      any dealt in draw.works { matches_without_image(work, work.artist_and_title(), dealt) }
    }
  }

  claim if result == :duplicate {
    any pick in @all {
      (pick.work.museum == work.museum and pick.work.id == work.id)
        or (pick.artist_and_title is not none and pick.artist_and_title == work.artist_and_title())
    }
  }

  @refusal_of(work.terms, Identity.without_image(work))
}

fn Picks.refusal_of(self, terms: Terms, work: Identity) -> Refusal? {
  if terms != :public_domain { return :unclear_terms }
  if @history.known.has(work) { return :dealt_before }
  if @known.has(work) { return :duplicate }
  none
}

// Adds the work, or says why not. Categories are filled one after another.
pub fn Picks.offer(edit self, take work: Work, take image_hash: Text, category: Size) -> Refusal? {
  require if @all.last() is some(latest) { latest.category <= category }
  claim identical(@history, old @history)
  claim if result is not none { @all == old @all }
  spec offered = Pick {
    work: old work,
    artist_and_title: (old work).artist_and_title(),
    image_hash: old image_hash,
    category,
  }

  claim if result is none { @all == old @all + [offered] }

  // A refusal always has the reason that it gives.
  claim (result == :unclear_terms) == (offered.work.terms != :public_domain)
  claim if result == :dealt_before { was_dealt(offered, @history) }
  claim if result == :duplicate {
    any pick in old @all { is_same_work(pick, offered) }
  }

  // A reason that's known without the image comes first, so that this agrees with `refusal`.
  var candidate = Identity.without_image(work)
  if @refusal_of(work.terms, candidate) is some(refusal) { return refusal }
  candidate.image_hash = image_hash
  if @refusal_of(work.terms, candidate) is some(refusal) { return refusal }

  @all.push(Pick { work, artist_and_title: candidate.artist_and_title, image_hash, category })
  @known.add(candidate)
  none
}
