# Notes

## Open questions
- The spec names no museums. These are the Cleveland Museum of Art and the Art Institute of Chicago, which need no key, state each work's reuse terms, and can be searched by date and type. Are they the right two?
- Do the live services match the clients? Both were written from memory of the published APIs, with no network. A first real run should confirm that:
  - Cleveland returns a search in the same order each time. No order is asked for, and rule 3 depends on it.
  - Cleveland's date filter goes by the year in which a work was begun. If it needs both dates inside the period, works that straddle a boundary are never drawn.
  - Both send a work's copyright notice in the field that's asked for. A record without that field is taken to have no notice, so a wrong name would hide them all. If both always send it, as null when there's none, its absence should make the terms unclear.
  - Chicago's type ids are those in src/chicago.stet, and it serves a search's first 1,000 results.
- How alike must two records be to count as one work? Two impressions of a print can go to two students if the museums word its title or artist differently, as in "Francisco de Goya" and "Francisco José de Goya y Lucientes", or if it's anonymous or untitled. A looser match would catch more of those, and turn away more works that are different.
- Should each museum supply half? It doesn't: each listed work has the same chance, so the larger collection supplies more.

## Rules that must always hold
1. No work goes to two students, or twice to one.
2. A work with unclear reuse terms is never included.
3. The same seed and unchanged collections give the same sets. A network fault may stop a draw, but never changes it.
4. When a category runs short, students' shares of it differ by at most one, and the teacher is told.
5. A work on a museum's last page has the same chance as one on its first.
6. Only the pages that hold a drawn position are fetched.
7. A draw is saved whole or not at all, and never replaces an earlier one.
8. A skipped work is never dealt.

## Other rules
- Reuse terms are clear only if Cleveland says CC0 or Chicago says public domain, and the record has no copyright notice. A blank one counts as none.
- Two works are duplicates if they have the same record, the same image file, or the same artist and title, ignoring case, accents, spacing, punctuation and any part of the artist's name that's in parentheses. That holds across museums and categories, so a class gets only one Rembrandt "Self-Portrait". Untitled and anonymous works are compared by record and image alone.
- An artist is anonymous if one of the name's first two words is "anonymous", "unknown" or "unidentified".
- A caption names all of a work's makers, but only the first is compared.
- Duplicates are only looked for within one draw. Another seed may repeat a work.
- An image is unusable if it has no valid address on the museum's image host, if that address itself gives a 404 or 410, or if its bytes begin as a PNG, GIF, WebP or TIFF does, whatever its label.
- Any other reply that isn't a whole JPEG stops the draw, after five tries if the trouble looks temporary. So does a 404 or 410 after a redirect, even one that leads back to the image's own address.
- Up to three redirects are followed, if they stay on the image host and below its path, which for Chicago is /iiif/2.
- A mirror of Cleveland's images has the same paths as the museum's own host.
- A page that disagrees with its museum's count stops the draw.
- A record that's twice on one page is a change of order too. The single record that comes with a count isn't on a page, and isn't compared.
- A work with no year is in no period.
- A short category isn't made up from another. The seed chooses who is dealt to first, and the deal goes on round the roster from one category to the next.
- To repeat a draw, keep the roster in the same order and use the same options. The order of the options doesn't matter.
- In `--skip`, zeros before a number are dropped, and a number of 2^63 or more, which no record can have, is refused.
- A skipped record that's listed twice in one search still stops the draw.
- A roster is UTF-8. Lines that look blank are skipped, and an empty roster or a repeated name, in any case, is refused.
- A run that's killed leaves OUT/.unfinished-draw, which the next run removes.
