# Notes

## Rules that must always hold
1. No work goes to two students, or twice to one.
2. A work with unclear reuse terms is never included.
3. The same seed, roster, options, histories and collections give the same files, wherever the histories are kept, and in whatever order or however often they're named. An outage may stop a draw, but never changes its sets, unless it looks like the museum's true answer.
4. When a category runs short, students' shares of it differ by at most one, and the teacher is told.
5. A work on a museum's last page has the same chance as one on its first.
6. Only the pages that hold a drawn position are fetched.
7. A draw is saved whole or not at all, and never replaces an earlier one.
8. A skipped work is never dealt.
9. No draw deals a work, or a duplicate of one, that was dealt in a draw that it follows, directly or not, whether or not that draw's history has names.
10. If a class stays the same and each of its draws follows the last, students' totals differ by at most one, whatever the case of their names. The exception is a student with a namesake in a followed class, since the two count as one. And an alias from before I, İ, ı and i were one letter need only match the spellings that it did then.
11. A followed draw is only read.
12. No newly saved history shows a student's name, whole or in part, whether it came from the roster or from an older history. Nor does the refusal of a history quote one. It's acceptable that a guessed name can be checked against a history.

## Other rules
- Each listed work has the same chance, so the larger collection supplies more.
- Reuse terms are clear only if Cleveland says CC0 or Chicago says public domain, and the record has no copyright notice. A blank one, or a missing field, counts as none.
- A credit line that has "©", "copyright" or "all rights reserved" is a copyright notice, whatever its case, accents or spacing, and even if it says "no known copyright".
- Two works are duplicates if they have the same record, the same image file, or the same artist and title, ignoring case, accents, spacing, punctuation and any part of the artist's name that's in parentheses. That holds across museums and categories, so a class gets only one Rembrandt "Self-Portrait". Untitled and anonymous works are compared by record and image alone.
- An artist is anonymous if one of the name's first two words is "anonymous", "unknown" or "unidentified".
- A caption names all of a work's makers, but only the first is compared.
- Duplicates are looked for within a draw and those that it follows. Any other draw may repeat a work.
- An image is unusable if it has no valid address on the museum's image host, if that address itself gives a 404 or 410, or if its bytes begin as a PNG, GIF, WebP or TIFF does, whatever its label.
- Any other reply that isn't a whole JPEG stops the draw. So does a 404 or 410 after a redirect, even one that leads back to the image's own address.
- If the trouble looks temporary, a count, a page or an image gets at least five tries, however many other calls have failed. It gets fewer if the museum asks for waits that would take the call past five minutes.
- Up to three redirects are followed, if they stay on the image host and below its path. Any other redirect stops the draw, and so does an image over 16 MB.
- A mirror of Cleveland's images has the same paths as the museum's own host.
- A page that disagrees with its museum's count stops the draw.
- A record that's twice on one page is a change of order too. The single record that comes with a count isn't on a page, and isn't compared.
- A work with no year is in no period.
- A short category isn't made up from another. The deal goes on round the class from one category to the next.
- The deal begins with those who have had the fewest works. Among those who have had equally many, the seed chooses the first, each with the same chance, and the rest follow round the roster. Nobody gets more than one extra work in a draw to catch up.
- A student's earlier works are counted by their records. One that two unrelated draws both gave them counts once, even if its title or image had changed, and two records that are duplicates count as two.
- A history with names counts toward taking turns just as one with aliases does. A draw that several histories tell of, in any of their forms, is handed on once.
- Different draws that have the same seed can all be followed, even by another with that seed.
- If several of the named histories can't be used, the first is reported.
- A DRAW that's a link inside OUT to a folder outside it can't be read. Name the folder itself.
- To repeat a draw, keep the roster in the same order and use the same options. The order of the options doesn't matter.
- In `--skip`, zeros before a number are dropped, and a number of 2^63 or more, which no record can have, is refused.
- A skipped record that's listed twice in one search still stops the draw.
- A roster is UTF-8. A line is skipped if it has only spaces, invisible characters, control characters and Braille blanks. An empty roster or a repeated name, in any case, is refused.
- Spaces and invisible characters are trimmed from a name's ends, except for one joiner, non-joiner or variation selector that directly follows its last visible character. That stays on the page and in the report, but doesn't make another student or change the folder's name.
- A control character or a Braille blank on a line with a name is part of that name, even at its end.
- A run that's killed leaves OUT/.unfinished-draw, which isn't a saved draw. The next run removes it, even if `--after` names it.
