# Reviews

## 2027-01-08, at d3062d8
One small bug. No lost data, panic, repeated work or name in a new history was found.

### What was tried
The built tool was run against stand-ins, so this says nothing of the real museums.
- 1,200 draws in random terms, for two classes that share histories, with duplicates, shortages, repeated seeds, shuffled rosters and both kinds of history. No followed work came again, totals stayed within one, and every file but history.json matched the build from before aliases.
- Histories cut at every byte, reformatted, doubled, of other versions, linked, deleted during a draw, and with 432,000 works (under 2 s).
- Nested and linked folders, a piped roster, odd names and titles, markup in a title, and the largest seed, period and `--each`.
- Dropped calls, 429s, 503s, cut images, three and four redirects, 49 and 50 unusable works, 1,001 works at Chicago, two runs at once and a killed run.

### Bug: a Turkish name in capitals is taken for another student
**Input.** Cleveland has good, distinct prints 1 to 3 from 1500, and print 4 from 1700. Chicago has none.

    printf 'Işık Yılmaz\nBo\n' > class.txt
    fairdraw class.txt sets --seed 2 --each 2 --medium print --period 1400..1599
    printf 'IŞIK YILMAZ\nBo\n' > class.txt
    fairdraw class.txt sets --seed 20 --after sets/draw-2 --medium print --period 1600..1799

**Right answer.** The first draw gives Işık two prints and Bo one, so print 4 goes to Bo. README.md says that students are "matched by name, ignoring case", and that an extra work goes to whoever has had the fewest. Bo does get it if the roster is left alone, or with `Ann Lee` and then `ANN LEE`.

**What it did.** It gave print 4 to Işık, without warning, so the totals are three and one. `Ali Demir` and then `ALİ DEMİR` does the same. And a roster with both `Işık Yılmaz` and `IŞIK YILMAZ` gets exit 0 and two sets, though NOTES.md says that a repeated name is refused "in any case".

### For the owner to decide
Each of these was seen, and could hurt a user. README.md or NOTES.md allows the first five.
1. **A guessed name can be found in a history.** A short script picked Zelda Quimby out of a million guesses in 1.4 s. So a colleague who has the school's directory can get the class list back. This is the open question in NOTES.md.
2. **A namesake in the other section can leave a student with nothing.** The other class's Ann Lee had five works. Ours then got none in five short weeks running, while Bo Diaz got five. README.md warns of this, but rule 10 in NOTES.md makes no exception for it.
3. **One placeholder JPEG at every image's address makes the tool download the whole category.** For two students it fetched all 3,000 images and all 150 pages. It dealt the placeholder as a work, and saved the draw with exit 1 and "2999 already picked". At Chicago's rate that would take 50 minutes for one category.
4. **A passing 404, or a museum's new order that repeats no record,** gave the same seed other sets, with exit 0.
5. **Two impressions of one print can go to two students.** Dürer's "Melencolia I" at Cleveland and his "Melancholia I" at Chicago were both dealt.
6. **A retyped name loses its earlier works,** without warning, as in the bug above. `Ann O'Neil` became `Ann O’Neil`, and `Ann Lee` gained a second space.
7. **Some passing troubles get one try,** where NOTES.md gives "at least five tries if the trouble looks temporary". An image's 408 or 522 stopped the draw at once, and so did a 429 that asked for a wait of ten minutes. Nothing was saved.
8. **A caption can lose a surname** if Cleveland gives no nationality or dates. A creator described as "Giovanni (Il Guercino) Barbieri" was captioned "Giovanni". Whether Cleveland has such records is unknown.
