// The three ways to know a work again. Two works are the same if they share any one.
import ./works { RecordId, Work }

pub data Identity {
  record: RecordId,
  artist_and_title: Text?,  // none if it's anonymous or untitled
  image_hash: Text?,        // none until its image has been fetched
}

pub fn Identity.without_image(work: Work) -> Identity {
  Identity { record: work.record_id(), artist_and_title: work.artist_and_title(), image_hash: none }
}

pub spec fn overlap(a: Identity, b: Identity) -> Bool {
  a.record == b.record
    or (a.artist_and_title is not none and a.artist_and_title == b.artist_and_title)
    or (a.image_hash is not none and a.image_hash == b.image_hash)
}

// A set of works, which says at once whether another is the same as any of them.
pub type KnownWorks {
  pub readonly records: Set<RecordId> = Set(),
  pub readonly artists_and_titles: Set<Text> = Set(),
  pub readonly image_hashes: Set<Text> = Set(),
}

pub fn KnownWorks.new() -> KnownWorks { KnownWorks {} }

pub fn KnownWorks.has(self, work: Identity) -> Bool {
  @records.has(work.record)
    or (work.artist_and_title is some(words) and @artists_and_titles.has(words))
    or (work.image_hash is some(hash) and @image_hashes.has(hash))
}

pub fn KnownWorks.add(edit self, take work: Identity) {
  // It forgets nothing, and learns just this work and its duplicates.
  claim every other: Identity {
    @has(other) == ((old self).has(other) or overlap(old work, other))
  }

  Identity { record, artist_and_title, image_hash } = take work
  @records.add(record)
  if take artist_and_title is some(words) { @artists_and_titles.add(words) }
  if take image_hash is some(hash) { @image_hashes.add(hash) }
}
