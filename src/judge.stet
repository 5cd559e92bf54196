// Judges one drawn work.
import codec
import sha256
import ./categories { Category }
import ./images
import ./museums { Museums }
import ./picks { Picks, Rejection }
import ./works { RecordId, Work }

pub spec fn was_begun_in(work: Work, category: Category) -> Bool {
  work.year_begun is some(year) and category.period.first <= year <= category.period.last
}

pub spec fn is_skipped(work: Work, skipped: Set<RecordId>) -> Bool {
  skipped.has(RecordId { museum: work.museum, number: work.id })
}

// Picks the work or says why not. Its image is only fetched if nothing else rules it out.
pub fn consider<E>(
  museums: Museums,
  edit accepted: Picks,
  work: Work,
  skipped: Set<RecordId>,
  category: Category,
  index: Size,
  keep_image: fn(Str, [u8]) fails E,
) -> Rejection? {
  // A work is only rejected for a true reason, so a good one is never passed over.
  claim if succeeds and result is some(rejection) {
    match rejection {
      :skipped => is_skipped(work, skipped)
      :unclear_terms => work.terms != :public_domain
      :other_period => not was_begun_in(work, category)
      :no_image => images.fetch_jpeg(_, work.image_address) returned none
      :dealt_before => picks.Picks.refusal(_, work) returned some(:dealt_before)
        or picks.Picks.offer(_, work, _, _) returned some(:dealt_before)
      :duplicate => picks.Picks.refusal(_, work) returned some(:duplicate)
        or picks.Picks.offer(_, work, _, _) returned some(:duplicate)
    }
  }

  // A skipped work is rejected as that, whatever else is wrong with it or its image.
  claim if is_skipped(work, skipped) {
    succeeds and result == :skipped and images.fetch_jpeg never called
  }

  if skipped.has(work.record_id()) { return :skipped }
  if accepted.refusal(work) is some(refusal) { return refusal }
  if not category.period.has(work) { return :other_period }

  image = museums.image_of(work) else return :no_image
  image_hash = codec.hex(sha256.sha256(image))
  if accepted.offer(work, image_hash, index) is some(refusal) { return refusal }
  keep_image(image_hash, image)
  none
}
