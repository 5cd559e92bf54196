# Reviews

## 2027-01-08, at d3062d8
One small bug. No lost data, panic, repeated work or name in a new history was found.

### What was tried
The built tool was run against stand-ins, so this says nothing of the real museums.
- 1,200 draws in random terms, for two classes that share histories, with duplicates, shortages, repeated seeds, shuffled rosters and both kinds of history. No followed work came again, totals stayed within one, and every file but history.json matched the build from before aliases.
- Histories cut at every byte, reformatted, doubled, of other versions, linked, deleted during a draw, and with 432,000 works (under 2 s).
- Nested and linked folders, a piped roster, odd names and titles, markup in a title, and the largest seed, period and `--each`.
- Dropped calls, 429s, 503s, cut images, three and four redirects, 49 and 50 unusable works, 1,001 works at Chicago, two runs at once and a killed run.

### Bug: a Turkish name in capitals is taken for another student
**Input.** Cleveland has good, distinct prints 1 to 3 from 1500, and print 4 from 1700. Chicago has none.

    printf 'Işık Yılmaz\nBo\n' > class.txt
    fairdraw class.txt sets --seed 2 --each 2 --medium print --period 1400..1599
    printf 'IŞIK YILMAZ\nBo\n' > class.txt
    fairdraw class.txt sets --seed 20 --after sets/draw-2 --medium print --period 1600..1799

**Right answer.** The first draw gives Işık two prints and Bo one, so print 4 goes to Bo. README.md says that students are "matched by name, ignoring case", and that an extra work goes to whoever has had the fewest. Bo does get it if the roster is left alone, or with `Ann Lee` and then `ANN LEE`.

**What it did.** It gave print 4 to Işık, without warning, so the totals are three and one. `Ali Demir` and then `ALİ DEMİR` does the same. And a roster with both `Işık Yılmaz` and `IŞIK YILMAZ` gets exit 0 and two sets, though NOTES.md says that a repeated name is refused "in any case".

### For the owner to decide
Each of these was seen, and could hurt a user. README.md or NOTES.md allows the first five.
1. **A guessed name can be found in a history.** A short script picked Zelda Quimby out of a million guesses in 1.4 s. So a colleague who has the school's directory can get the class list back. This is the open question in NOTES.md.
2. **A namesake in the other section can leave a student with nothing.** The other class's Ann Lee had five works. Ours then got none in five short weeks running, while Bo Diaz got five. README.md warns of this, but rule 10 in NOTES.md makes no exception for it.
3. **One placeholder JPEG at every image's address makes the tool download the whole category.** For two students it fetched all 3,000 images and all 150 pages. It dealt the placeholder as a work, and saved the draw with exit 1 and "2999 already picked". At Chicago's rate that would take 50 minutes for one category.
4. **A passing 404, or a museum's new order that repeats no record,** gave the same seed other sets, with exit 0.
5. **Two impressions of one print can go to two students.** Dürer's "Melencolia I" at Cleveland and his "Melancholia I" at Chicago were both dealt.
6. **A retyped name loses its earlier works,** without warning, as in the bug above. `Ann O'Neil` became `Ann O’Neil`, and `Ann Lee` gained a second space.
7. **Some passing troubles get one try,** where NOTES.md gives "at least five tries if the trouble looks temporary". An image's 408 or 522 stopped the draw at once, and so did a 429 that asked for a wait of ten minutes. Nothing was saved.
8. **A caption can lose a surname** if Cleveland gives no nationality or dates. A creator described as "Giovanni (Il Guercino) Barbieri" was captioned "Giovanni". Whether Cleveland has such records is unknown.

## 2027-01-08, at 24e4c80
A second look at the same code, where the review above didn't go. Three small bugs. No saved draw was lost, no record was dealt twice, and nothing panicked.

### What was tried
Again, all of it ran against stand-ins.
- Fairness: 6,000 picks were spread evenly over both museums, with lumpy ids at Chicago. In 1,000 short draws, each of five students got 381 to 417 works.
- 25 real JPEGs, including progressive and CMYK ones, were saved unchanged, and each of 500 cuts of them stopped the draw.
- TLS, chunked and HTTP/1.0 replies, early hints, a sign-in page, slow, silent and flaky hosts, odd mirror and image addresses, and a `javascript:` link.
- Years BCE, odd options, rosters in other encodings, odd paths, 1,500 `--after`s, a limit on file size, and OUT replaced during a draw.
- A term that uses up a category, and a class of 30 on 49,000 works (3 minutes). 20,000 students, or 100 images of 15 MB, took about 10 s at most, and under 70 MB.

### Bug 1: on a flaky host, a 503 stops the draw after one try
**Input.** Cleveland has good, distinct prints 1 to 100 from 1500, and Chicago has none. Its image host answers every other call with a 503 and no Retry-After, so each image comes on its second try.

    printf 'Ann\nBo\n' > class.txt
    fairdraw class.txt sets --seed 1 --each 50 --medium print --period 1400..1599

**Right answer.** Exit 0, with 100 of 100. NOTES.md gives an image "at least five tries if the trouble looks temporary", and none needs more than two. With `--each 5` it does finish.

**What it did.** In five runs of five, it stopped after 30 to 40 s with exit 3, and saved nothing. It had asked for the last image just once, and suggested `--skip` for that good work. Cut images, and 502s from the search, did the same. It also stopped when each reply took 30 ms, but finished when each took 100 ms, or when a random fifth of the calls failed.

### Bug 2: a name's last letter can be changed
**Input.** The Malayalam name Raman, with its last letter typed in the older way, which ends in a joiner (U+200D). Any collection will do.

    printf 'രാമന്\342\200\215\n' > class.txt

**Right answer.** The page and report.txt have the name as it was typed. The ticket says that they "keep the names".

**What it did.** Both have രാമന് without the joiner, which is written and read differently. A Japanese name that ends in a variant of a kanji (辻 and U+E0100) loses its variant too.

### Bug 3: a line that looks blank can become a student
**Input.** `printf 'Ann\n\342\240\200\nBo\n' > class.txt`, whose second line is a Braille blank (U+2800), as is pasted for an empty line in chat apps.

**Right answer.** Two students. NOTES.md says that "lines that look blank are skipped".

**What it did.** It said "3 students", with exit 0, and dealt a set to a nameless folder, `02`. A line with just a NUL, or a closing Ctrl-Z, did the same.

### For the owner to decide
Each of these was seen, and could hurt a user. README.md or NOTES.md allows the first five.
1. **A used-up category can block a whole draw.** Of 1,000 prints, 50 had lost their images. A class of 30 used up the rest in 32 weeks. Then all 20 seeds that were tried gave exit 3, though another category had 500 good paintings. README.md's advice to run it again can't help. Skipping one of the 50 did, but the message names none of them.
2. **A work can be dealt despite a copyright notice elsewhere.** One whose credit line was "© 2020 The Estate. All rights reserved." was dealt with that credit, on a page that says it may be reused. So was Chicago's copy of a work that Cleveland marks "© Estate".
3. **Different works can be taken for one.** Thirty prints called "Portrait of a Man", with different images and "Italian" for their artist, gave "1 of 30" and "29 already picked". One artist's "Title unknown" or "Sans titre" is a duplicate too. Yet one print went to two students when its two records listed its makers in different orders.
4. **Works outside the period can have a whole search downloaded.** Cleveland had 20 prints from 1795 and 3,000 from 1800, and its date filter included its bounds. For 30 students, `--period 1790..1799` fetched all 151 pages, and said "3,020 listed". Records with no year had every page fetched too.
5. **An empty search during an outage changes the sets.** When Chicago counted 0 for one run, the same seed dealt only Cleveland's works, with exit 0. The summary has no count for each museum, and README.md's list of unnoticed outages lacks this one.
6. **Two draws in a row can pass Chicago's limit.** A stand-in allowed 60 searches a minute, and then gave a bare 429. Of two draws for 24 students, the second gave up after 11 s with "the peer is busy". Also, searches and images are counted apart, so one run made 119 calls to Chicago's two hosts in a minute.
7. **Two students can become one.** If class.txt has no final newline, README.md's `cat late.txt >> class.txt` makes a student "Bo DiazCy Park", with exit 0. Names parted by a word processor's soft line breaks (U+2028 or a vertical tab) are one student too.
8. **Some school networks may never finish a draw.** `http_proxy` was ignored. A 400 KB image that came steadily in 40 s was given up five times, and reported as "cut short".
9. **Moving or deleting OUT during a draw lets a second run in.** Either both failed with exit 4, or the second was saved with four of the first's images loose in its folder.
10. **Some messages mislead, or are for programmers.** A redirected search speaks of `Request.max_redirects`. A roster that's a link from inside OUT is refused with advice to edit package.stet. A missing TLS helper gives exit 101, which README.md explains only as output that couldn't be printed.
