# Notes

## Open questions
- Should an outage that serves a picture stop the draw? A "Back soon" PNG is taken for another kind of image, and a whole JPEG for the work's own, with or without a redirect. Either changes the sets, despite rule 3, as does a passing 404 from an image's own address. Only the PNG after a redirect could be stopped without going against the other rules, and a work whose image had really moved to a PNG would then need `--skip`.
- Does "a redirect within the host" take in all of the host? Only one that stays below the images' path is followed, which for Chicago is /iiif/2. The rest of that host is the museum's web site, where a picture is unlikely to be the work.

## Rules that must always hold
1. No work goes to two students, or twice to one.
2. A work with unclear reuse terms is never included.
3. The same seed and unchanged collections give the same sets. An outage may stop a draw, but never changes its sets.
4. When a category runs short, students' shares of it differ by at most one, and the teacher is told.
5. A work on a museum's last page has the same chance as one on its first.
6. Only the pages that hold a drawn position are fetched.
7. A draw is saved whole or not at all, and never replaces an earlier one.
8. A skipped work is never dealt.

## Other rules
- Each listed work has the same chance, so the larger collection supplies more.
- Reuse terms are clear only if Cleveland says CC0 or Chicago says public domain, and the record has no copyright notice. A blank one, or a missing field, counts as none.
- Two works are duplicates if they have the same record, the same image file, or the same artist and title, ignoring case, accents, spacing, punctuation and any part of the artist's name that's in parentheses. That holds across museums and categories, so a class gets only one Rembrandt "Self-Portrait". Untitled and anonymous works are compared by record and image alone.
- An artist is anonymous if one of the name's first two words is "anonymous", "unknown" or "unidentified".
- A caption names all of a work's makers, but only the first is compared.
- Duplicates are only looked for within one draw. Another seed may repeat a work.
- An image is unusable if it has no valid address on the museum's image host, if that address itself gives a 404 or 410, or if its bytes begin as a PNG, GIF, WebP or TIFF does, whatever its label.
- Any other reply that isn't a whole JPEG stops the draw, after at least five tries if the trouble looks temporary. So does a 404 or 410 after a redirect, even one that leads back to the image's own address.
- Up to three redirects are followed, if they stay on the image host and below its path. Any other redirect stops the draw, and so does an image over 16 MB.
- A mirror of Cleveland's images has the same paths as the museum's own host.
- A page that disagrees with its museum's count stops the draw.
- A record that's twice on one page is a change of order too. The single record that comes with a count isn't on a page, and isn't compared.
- A work with no year is in no period.
- A short category isn't made up from another. The seed chooses who is dealt to first, and the deal goes on round the roster from one category to the next.
- To repeat a draw, keep the roster in the same order and use the same options. The order of the options doesn't matter.
- In `--skip`, zeros before a number are dropped, and a number of 2^63 or more, which no record can have, is refused.
- A skipped record that's listed twice in one search still stops the draw.
- A roster is UTF-8. Lines that look blank are skipped, and an empty roster or a repeated name, in any case, is refused.
- A run that's killed leaves OUT/.unfinished-draw, which the next run removes.
