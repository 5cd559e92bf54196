# Notes

## Rules that must always hold
1. No work, or duplicate of one, is dealt twice in a draw, or dealt again after a draw that's followed, directly or not.
2. A work with unclear reuse terms is never dealt, and nor is a skipped one.
3. The same seed, roster, options, histories and collections give the same files. The roster's order matters, but not the options' order, nor where the histories are kept or how often they're named. An outage may stop a draw, but never changes its sets, unless it looks like the museum's true answer.
4. When a category runs short, students' shares of it differ by at most one, and the teacher is told.
5. Each listed work has the same chance, whatever its page, so the larger collection supplies more.
6. Only the pages that hold a drawn position are fetched.
7. A draw is saved whole or not at all. It never replaces an earlier one, and only reads those that it follows.
8. If a class stays the same and each of its draws follows the last, students' totals differ by at most one, whatever the case of their names. The exception is a student with a namesake in a followed class, since the two count as one. And an alias from before I, İ, ı and i were one letter need only match the spellings that it did then.
9. No newly saved history shows a student's name, whole or in part, whether it came from the roster or from a followed history. Nor does the refusal of a history quote one. It's acceptable that a guessed name can be checked against a history.

## Other rules
- **Rosters.** A roster is UTF-8, and is refused if it's empty or repeats a name in any case. A line is skipped if it has only spaces, invisible characters, control characters and Braille blanks. Only spaces and invisible characters are trimmed from a name's ends. One joiner, non-joiner or variation selector directly after its last visible character stays on the page and in the report, but doesn't make another student or change the folder's name.
- **Credit lines.** A copyright notice counts whatever its accents or spacing, and even if it says "no known copyright".
- **Duplicates.** Artists and titles are compared across museums and categories, ignoring case, accents, spacing, punctuation and any part of the artist's name that's in parentheses. A caption names all of a work's makers, but only the first is compared. An artist is anonymous if one of the name's first two words is "anonymous", "unknown" or "unidentified". A draw may repeat a work from one that it doesn't follow.
- **Images.** An image is unusable if it has no valid address on the museum's image host, if that address itself gives a 404 or 410, or if its bytes begin as a PNG, GIF, WebP or TIFF does, whatever its label. Any other reply that isn't a whole JPEG stops the draw. So does an image over 16 MB, a fourth redirect, or a 404 or 410 after a redirect, even one that leads back to the image's own address. A mirror of Cleveland's images has the same paths as the museum's own host.
- **Tries.** A call whose trouble looks temporary gets at least five tries, unless the museum asks for waits that would take it past five minutes.
- **Pages.** A page that disagrees with its museum's count stops the draw. So does a record that's listed twice, even on one page, or one that's skipped. The single record that comes with a count isn't compared.
- **Categories.** A work with no year is in no period, and a short category isn't made up from another.
- **The deal.** It begins with those who have had the fewest works, and goes on round the class from one category to the next. Among those who have had equally many, the seed chooses the first, each with the same chance, and the rest follow round the roster. Nobody gets more than one extra work in a draw to catch up.
- **Earlier works.** A student's are counted by their records. One that two unrelated draws both gave them counts once, even if its title or image had changed, and two records that are duplicates count as two.
- **`--after`.** Different draws that have the same seed can all be followed, even by another with that seed. If several histories can't be used, the first is reported. A DRAW that's a link inside OUT to a folder outside it can't be read, so name the folder itself.
- **`--skip`.** Zeros before a number are dropped, and a number of 2^63 or more, which no record can have, is refused.
- **Killed runs.** One leaves OUT/.unfinished-draw, which isn't a saved draw. The next run removes it, even if `--after` names it.
