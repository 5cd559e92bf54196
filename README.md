# Fair Draw of Artworks
`fairdraw` is for a drawing teacher who wants every student to study different works, beyond the famous ones. It draws public-domain works at random from the Cleveland Museum of Art and the Art Institute of Chicago, and gives each student a folder of images with captions and credits. A draw can follow earlier ones, so that a class gets no work twice in a term.

**It has never been run against the real museums,** only against stand-ins, since it was written without a network. "Limits" says what it assumes of their services.

## Making a draw
Build the program, list the class with one name on each line, and draw:

    stet build -o tmp/fairdraw
    printf 'Ann Lee\nBo Diaz\n' > class.txt
    tmp/fairdraw class.txt sets --seed 42

Keep the TLS helper that the build writes beside the program. Chicago allows 60 calls a minute, so expect a class of 30 to take some minutes.

Each student gets a work in each category, which is one medium in one period. A work is replaced if it has unclear reuse terms, has no usable image, or duplicates another pick. The program prints a summary of how each category was filled, and saves these files:

    sets/draw-42/report.txt              unfilled categories, and who has what
    sets/draw-42/history.json            what was dealt, without names, for later draws to follow
    sets/draw-42/01-ann-lee/index.html   her images, with captions and credits
    sets/draw-42/01-ann-lee/*.jpg
    sets/draw-42/02-bo-diaz/…

Give each student their folder, and have them open its index.html. Options choose other works. This gives each student two drawings and two prints from 1500 to 1699:

    tmp/fairdraw class.txt sets --each 2 --medium drawing --medium print --period 1500..1699

| Option | Meaning | Default |
|-|-|-|
| `--seed N` | The number that decides the draw, so that you can repeat it | A new seed, which is printed |
| `--each N` | Works for each student in each category | 1 |
| `--period FIRST..LAST` | Years in which a work was begun, negative for BCE. Periods may not overlap | 1400..1599, 1600..1799, 1800..1929 |
| `--medium NAME` | drawing, painting, print, photograph or sculpture | drawing, painting, print |
| `--skip WORK` | Leaves out one record, named as its image is: `cleveland-3` or `chicago-9` | None |
| `--after DRAW` | Follows the draw that's saved in this folder, and all that it followed | None |

The last four may be repeated. To use a mirror, set `CLEVELAND_URL`, `CLEVELAND_IMAGES_URL`, `CHICAGO_URL` or `CHICAGO_IMAGES_URL`.

An image that can't be fetched stops the draw, so that an outage doesn't change the sets. The message names the work, which you can `--skip` if it keeps failing. Its replacement may be a duplicate of the skipped record. The summary lists your skips, since you need the same ones to repeat the draw.

| Exit code | Meaning |
|-|-|
| 0 | The sets are saved, and every category is filled |
| 1 | The sets are saved, but a category ran short |
| 2 | There's a mistake in the options, the roster or a setting, or a draw named by `--after` can't be followed |
| 3 | A museum or one of its images failed, its order changed, or 50 of its works running couldn't be used. Nothing was saved, so run it again with the same seed |
| 4 | The sets couldn't be saved, this seed's draw is already there, or another run is using the folder |
| 101, 141 | Its output couldn't be printed. The sets may have been saved, and report.txt then has the summary. A missing TLS helper also gives 101 |

## Through a term
In the second week, follow the first:

    tmp/fairdraw class.txt sets --seed 43 --after sets/draw-42

A work from a followed draw is rejected as "dealt before" and replaced, and so is a duplicate of one. If a shortage makes some sets one work larger, those go to the students who have had the fewest works. Students are matched by name, ignoring case, so the roster's order may change, and so may the categories. Skips aren't handed on.

Naming last week's draw is enough, since its history.json has all that it followed, and the summary lists them. Only that file is read, so you can move or rename the folder, hand out the students' folders and delete the earlier draws. If the file is missing, unreadable, cut short or not a history, the draw is refused.

For a late student, draw for a roster of one after the latest draw. Then add the name to the class, and follow that draw next week. The others stay in its history.

    printf 'Cy Park\n' > late.txt
    tmp/fairdraw late.txt sets --seed 44 --after sets/draw-43
    printf '\nCy Park\n' >> class.txt
    tmp/fairdraw class.txt sets --seed 45 --after sets/draw-44

The `\n` before the name puts it on a line of its own, and a blank line does no harm.

## Sharing a history
To keep your class from getting another teacher's works, ask for her latest history.json. Put it in a folder of its own, and follow that along with your own last draw, if you have one:

    mkdir other-class
    cp ~/Downloads/history.json other-class/
    tmp/fairdraw class.txt sets --seed 46 --after other-class --after sets/draw-45

Then send her sets/draw-46/history.json, which has both classes' works. In place of each student's name it has an alias, which is a number made from the name and the draw's seed.

**Send nothing else from the folder.** report.txt has the whole roster, and a student's name is in their folder's name and its index.html. A history that an earlier version saved may have names too (see "Histories from earlier versions").

**Someone who has only the history can still learn:**
- The seed of each draw in it, and every work that was dealt, with its artist and title.
- How many students got works in each draw, which works went to the same student, and the order of those sets in the roster.
- **Whether a name that they guess is in it,** and if so, which works that student got in which draws, even after the student has left. An alias can't be decoded, but anyone can work out a name's alias and look for it. A computer can try a school's directory, or millions of common names, in seconds. So give a history to colleagues, and don't publish it.

## Limits
### Works
- A credit line that has "©", "copyright" or "all rights reserved", in any case, is a copyright notice, so its work isn't dealt. Other wording, such as "(c) 2020", goes unnoticed, and so does a notice on another record of the work.
- Different works are taken for one if they have the same artist and title. So a class gets only one Rembrandt "Self-Portrait", one "Portrait of a Man" by "Italian", and one of an artist's works called "Sans titre".
- Two impressions of one print can both be dealt, if they're anonymous, untitled or catalogued in different words, or list their makers in different orders.
- A caption can lose a surname, if Cleveland gives just "Giovanni (Il Guercino) Barbieri" with no nationality or dates.
- A search that's full of duplicates, or of works outside the period, may be read to its end, which can take a long time. That happens if a museum sends one placeholder for every image, and the placeholder is then dealt once.

### Students
- A retyped name can lose its earlier works, without warning. I, İ, ı and i are one letter, but other accents, punctuation and inner spaces count. So Işık and Isik are two students, as are O'Neil and O’Neil.
- Names that are parted by a word processor's soft line breaks are read as one student.
- If your class and one that you follow each have a student of the same name, they count as one in taking turns, so yours may miss extra works. A middle initial in one roster, from the start of term, keeps them apart.

### Trouble that stops a draw
- A draw stops if 50 of one museum's works running have unclear reuse terms or no usable image. The count runs from that museum's last pick, across categories. Each of its works that's "dealt before" takes one off, but never below zero, and other rejections leave it alone. So a used-up category can stop a draw if it has about as many dead images as dealt works, or more.
- A draw stops if one record turns up at two positions of a search, since the museum's order has changed.
- Two draws in a row can pass Chicago's rate, so wait a minute between them. Searches and images are counted apart, so one draw may make 60 of each in a minute.
- Some passing troubles get only one try, such as an error 408 or 522, or a request to wait ten minutes.
- An image that takes over 30 seconds is given up, and may be reported as "cut short". `http_proxy` is ignored. So some school networks may never finish a draw.
- A redirect is followed only below the images' path on their host, which for Chicago is /iiif/2. Any other stops the draw.
- A few messages are written for programmers, such as those for a redirected search, or a roster that's a link from inside the output folder.

### Trouble that goes unnoticed
- An outage changes the sets if it looks like the museum's true answer: a count of 0, a 404 or 410 from an image's own address, or another picture in the image's place.
- A change in a museum's order can give a seed other sets, if it repeats no record on the pages that were fetched.
- A history that has been edited, and still has a history's form, is taken at its word.
- Moving or deleting the output folder during a draw lets a second run in. Both may then fail, or the second may be saved with stray images.

### What it assumes of the museums
Both clients were written from memory of the published APIs. They assume that:
- Cleveland returns a search in the same order each time. No order is asked for.
- Cleveland's date filter goes by the year in which a work was begun. If it needs both dates inside the period, works that straddle a boundary are never drawn.
- Both museums send a work's copyright notice in the field that's asked for. A record without that field has no notice, so a wrong name would hide them all.
- Chicago's type ids are those in src/chicago.stet, and it serves a search's first 1,000 results.

## Histories from earlier versions
You only need this section if you have a draw that an earlier version of fairdraw saved.
- **A draw from before `--after`** has no history, so it can't be followed.
- **A history from before aliases has the students' names, so don't share it.** You can tell one by the word `"student":` in it. It can be followed, alone or with new ones, and counts for a name in any case. It's left as it is, and the new draw's history has aliases in place of its names, so share that one. A build of that time refuses a new history as damaged.
- **An alias from before I, İ, ı and i became one letter** still counts for the spellings that it did, but may not for others, even after it's been handed on. Works that were saved then for Işık don't count for IŞIK, so keep such a name as it was typed. A build of that time follows a new history, but can miss the turns of a student with an ı or İ.

It's proved that replacing a history's names leaves only their aliases, loses no draw, and loses or changes no work. It's only tested that such a file gives the same sets as one with aliases, that following a year of them adds less than a second, and that a draw is handed on once, whichever versions' histories tell of it.

## What's proved
The proofs are about the draw itself, and the steps around it are only tested. Those are that a sound request finishes at all, that the draw is given the roster, options and histories that you named, and that the saved files, the messages and the exit code match the draw. Each rule names any gap of its own.

- **No repeats.** In a draw, no two works have the same museum record or the same image file. Nor do two have the same artist and title, unless they're anonymous or untitled. Telling that two images, artists or titles are the same is only tested.
- **No repeats in a term.** No work in a draw repeats, in that sense, a work in the histories that it follows. A history that's made from those and the draw has all their works, and reads back the same.
- **No names in the history.** All that a new history has of a student's name is an alias. Making that number by SHA-256 is only tested. That it can't be decoded is assumed, and a guessed name can still be checked against it.
- **Taking turns.** Going by the count of each student's earlier works, a larger set never goes to one who has had more, and one who was at most a work ahead of another still is. Getting that count right, settling ties and the totals over a whole term are only tested. That no name matches another's alias is assumed, and the chance is about one in 500 billion for each pair in a draw.
- **Refused histories.** If a history can't be read or is refused, the draw doesn't begin, and the output folder isn't opened. Telling that a file isn't a history is only tested.
- **Reuse terms.** Every work in a draw was read as public domain. A record is read so just when it says CC0 or public domain, its field for a copyright notice is absent or blank, and no notice was found in its credit line. Finding one there, and asking the museums for those fields, are only tested.
- **No false rejections.** A drawn work is turned away only if it's skipped, its terms are unclear, it's outside the period, it repeats an earlier pick or a work in the history, or no usable image was found for it. Looking for the image at the right address is only tested.
- **Skipping.** A skipped record is never dealt. If it's drawn, it's rejected as skipped, and its image isn't asked for.
- **Even shares.** Students' shares of each category differ by at most one, and so do the sizes of their sets.
- **Categories.** Each work was begun in its category's period, and no two categories of one medium share a year. If both periods and media are given, the categories are just those. Reading a work's year, searching for the right medium and years, and the default categories are only tested.
- **Shortages.** A category's count is the number of works that the students really have. It counts as unfilled just when the class has too few, which is so whenever any student goes short.
- **Using up a category.** The shuffle gives no position in a search twice, and a category ends short only after as many works were tried as the two museums listed. Reading their counts, and finding the work at a position, are only tested.
- **Unusable works.** A draw rejects at most 49 works for their terms or images for each work that it picks, and one for each that it rejects as "dealt before", plus 98. Stopping just when one museum's count reaches 50 is only tested.
- **Failed calls.** If a call for a count, a page or an image fails for good, the draw stops. An image that's asked for is passed over only if its own address gives a 404 or 410, with no redirect, or it's an image of another kind than JPEG. So a JPEG that's cut short is never passed over. Knowing the other kinds by their first bytes, and noticing a reply that's malformed, are only tested.
- **Publishing.** A draw's folder gets its real name only after it's synced, and not if a page, an image or its history couldn't be put in it.

## What's only tested
- The folders, pages and report have the right names, categories, captions and credits. On generated collections they're compared with a plain draw (src/plain_draw.tests), which also notices if a change gives an old seed new sets.
- A roster's blank-looking lines are skipped, and a name keeps a joiner or a variation selector that shapes its last letter.
- The same seed gives the same files, even on a bad network, wherever the histories are kept, and in whatever order or however often they're named.
- A followed draw is left as it was, and the refusal of a damaged history quotes no name.
- Following a year of 40 draws for 30 students adds less than a second.
- Picks are spread evenly over both collections, and only the pages needed are fetched, each once for its category. One draw's searches stay within Chicago's limits, and so do its calls for images.
- Every count, page and image gets five tries if the trouble looks temporary, however many other calls have failed. `PROGRAM=tmp/fairdraw slow/flaky.py` tries a flaky host in real time, which takes over a minute.
- A redirect to a 404, or a page in an image's place, stops the draw. An image that stops it is explained in plain words, with how to skip it.
- A record at two positions stops the draw, and one in two searches doesn't.
- A draw is saved whole or not at all, and never replaces another, despite a kill, a power cut, a failing disk or a second run.

The stand-ins send only the fields that are asked for. But their field names and type ids come from the same memory as the program's, so the tests catch a change to those, and not a mistake in both.

## What's checked as it runs
Each page of results is checked against the count that the museum gave, and against the records that the search has already given. Each image is checked to reach a JPEG's end mark, but isn't decoded.
