# Fair Draw of Artworks
`fairdraw` deals each art student a study set of public-domain works from the Cleveland Museum of Art and the Art Institute of Chicago. For each period and medium it asks both museums for a count, draws random positions, and fetches only the pages that hold them. It replaces a work that has unclear reuse terms, has no usable image, or duplicates another pick. A draw can follow earlier ones, so that a class gets no work twice in a term.

**It has only been run against stand-ins for the museums,** since it was written without a network. "Limits" below says what it assumes of their services.

## Running it
Build it with `stet build -o tmp/fairdraw`, and keep the TLS helper that's written beside it. List the class with one name on each line:

    printf 'Ann Lee\nBo Diaz\n' > class.txt
    tmp/fairdraw class.txt sets --seed 42
    tmp/fairdraw class.txt sets --each 2 --medium drawing --medium print --period 1500..1699

| Option | Meaning | Default |
|-|-|-|
| `--seed N` | Repeats a draw | A new seed, which is printed |
| `--each N` | Works for each student in each category | 1 |
| `--period FIRST..LAST` | Years in which a work was begun, negative for BCE. May be repeated, without overlap | 1400..1599, 1600..1799, 1800..1929 |
| `--medium NAME` | drawing, painting, print, photograph or sculpture. May be repeated | drawing, painting, print |
| `--skip WORK` | Leaves out one record, named as its image is: `cleveland-3` or `chicago-9`. May be repeated | None |
| `--after DRAW` | Follows the draw that's saved in this folder, and all that it followed. May be repeated | None |

A category is one medium in one period. The first example prints how each category was filled, and saves:

    sets/draw-42/report.txt              unfilled categories, and who has what
    sets/draw-42/history.json            what was dealt, without names, for later draws to follow
    sets/draw-42/01-ann-lee/index.html   her images, with captions and credits
    sets/draw-42/01-ann-lee/*.jpg
    sets/draw-42/02-bo-diaz/…

An image that can't be fetched stops the draw, since to replace its work would let an outage change the sets. The message names the work, which you can `--skip` if it keeps failing. A replacement is then drawn as usual, and may be a duplicate of the skipped record. The summary's second line lists the works that you named, since repeating the draw takes the same ones.

Chicago allows 60 calls a minute, so expect a class of 30 to take some minutes. To use a mirror, set `CLEVELAND_URL`, `CLEVELAND_IMAGES_URL`, `CHICAGO_URL` or `CHICAGO_IMAGES_URL`.

| Exit code | Meaning |
|-|-|
| 0 | The sets are saved, and every category is filled |
| 1 | The sets are saved, but a category ran short |
| 2 | There's a mistake in the options, the roster or a setting, or a draw named by `--after` can't be followed |
| 3 | A museum or one of its images failed, its order changed, or 50 of its works running couldn't be used. Nothing was saved, so run it again with the same seed |
| 4 | The sets couldn't be saved, this seed's draw is already there, or another run is using the folder |
| 101, 141 | Its output couldn't be printed. The sets may have been saved, and report.txt then has the summary |

## Through a term
In the second week, follow the first:

    tmp/fairdraw class.txt sets --seed 43 --after sets/draw-42

A work that was dealt in a followed draw is rejected as "dealt before" and replaced, and so is a duplicate of one. If a shortage makes some sets one work larger, those go to the students who have had the fewest works, and the seed settles ties. Students are matched by name, ignoring case, so the roster's order may change, and so may the categories. I, İ, ı and i are one letter, but other accents, punctuation and inner spaces count, so Işık and Isik are two students. Skips aren't handed on. The summary names every draw that was followed, as in `After draw-42`.

For a late student, draw for a roster of one after the latest draw, and follow that one next week. The others stay in its history:

    printf 'Cy Park\n' > late.txt
    tmp/fairdraw late.txt sets --seed 44 --after sets/draw-43
    cat late.txt >> class.txt
    tmp/fairdraw class.txt sets --seed 45 --after sets/draw-44

Naming last week's draw is enough, since its history.json has all that it followed. Only that file is read, so you can move or rename the folder, hand out the students' folders and delete the older draws.

A draw is refused if its history.json is missing, unreadable, cut short or not a history. **Draws that were saved before `--after` was added have no history, so they can't be followed.**

## Sharing a history
To keep your class from getting another teacher's works, ask for her latest history.json. Put it in a folder of its own, and follow that along with your own last draw, if you have one:

    mkdir other-class
    cp ~/Downloads/history.json other-class/
    tmp/fairdraw class.txt sets --seed 46 --after other-class --after sets/draw-45

Then send her sets/draw-46/history.json, which has both classes' works. Send nothing else from the folder:

| Saved file | Does it have students' names? |
|-|-|
| history.json | No. Each student has an alias, which is a number made from the name and the draw's seed |
| report.txt | **Yes,** the whole roster |
| A student's folder | **Yes,** in the folder's name and in its index.html |
| A history.json from before aliases were added | **Yes.** You can tell one by the word `"student":` in it |

An older history can still be followed, alone or with new ones. It's left as it is, and the new draw's history has aliases in place of its names, so share that one. A build from before aliases refuses a new history as damaged. One from before I, İ, ı and i became one letter follows it, but can miss the turns of a student with an ı or İ.

**Someone who has only the history can still learn:**
- The seed of each draw in it, and every work that was dealt, with its artist and title.
- How many students got works in each draw, which works went to the same student, and the order of those sets in the roster.
- **Whether a name that they guess is in it,** and if so, which works that student got in which draws, even after the student has left. An alias can't be decoded, but anyone can work out a name's alias and look for it, as fairdraw does so that students take turns. A computer can try a school's directory, or millions of common names, in seconds. So give a history to colleagues, and don't publish it.

## Limits
- A credit line that has "©", "copyright" or "all rights reserved", in any case, is a copyright notice, so its work isn't dealt. Other wording, such as "(c) 2020", goes unnoticed. So does a notice on another record of the work, since each record is judged alone.
- If 50 of one museum's works running can't be used, the draw stops. That counts the works rejected for unclear reuse terms or no usable image since that museum's last pick, from one category to the next. Each of its works that's rejected as "dealt before" takes one off the count, but never below zero. Other rejections neither count nor reset it.
- If one record turns up at two positions of one museum's search, on the pages that were fetched anyway, the draw stops and says that the museum's order changed. A change that repeats no record on those pages goes unnoticed, and can give a seed other sets.
- An outage goes unnoticed, and changes the sets, if it looks like the museum's true answer: a 404 or 410 from an image's own address, or another picture in the image's place.
- A redirect is followed only below the images' path on their host, which for Chicago is /iiif/2. Any other stops the draw.
- A history that has been edited, and still has a history's form, is taken at its word.
- If your class and one that you follow each have a student of the same name, they count as one in taking turns, so yours may miss extra works. A middle initial in one roster, from the start of term, keeps them apart.
- An alias that was saved before I, İ, ı and i became one letter still counts for the spellings that it did, but may not for others, even after it's been handed on. Works that were saved then for Işık don't count for IŞIK, so keep such a name as it was typed. A history with names counts for every spelling.

Both clients were written from memory of the published APIs. They assume that:
- Cleveland returns a search in the same order each time. No order is asked for.
- Cleveland's date filter goes by the year in which a work was begun. If it needs both dates inside the period, works that straddle a boundary are never drawn.
- Both museums send a work's copyright notice in the field that's asked for. A record without that field has no notice, so a wrong name would hide them all.
- Chicago's type ids are those in src/chicago.stet, and it serves a search's first 1,000 results.

## What's proved
The proofs are about the draw itself. For every rule below, these steps around it are only tested:
- That a sound request finishes at all.
- That the draw is given the roster, periods, media and histories that you named.
- That the students' folders, history.json, the report, the messages and the exit code match the draw that was made.

These rules are proved, and each names any gap of its own:

- **No repeats.** In a draw, no two works have the same museum record, the same image file, or the same artist and title, whether they go to two students or to one. Two impressions of one print can still both be dealt, if they're anonymous, untitled or catalogued in different words. Telling that two images, artists or titles are the same is only tested.
- **No repeats in a term.** No work in a draw repeats, in that sense, a work in the histories that it follows. A history that is made from those and the draw has all their works, and reads back the same. Replacing an older history's names loses no draw, and loses or changes no work. That this is the history that gets saved, and reading an older one, are only tested.
- **No names in the history.** All that a new history has of a student's name is an alias, which is a number, whether the name came from the roster or from an older history. Making that number by SHA-256 is only tested. That it can't be decoded is assumed, and a guessed name can still be checked against it (see "Sharing a history").
- **Taking turns.** Going by the count of each student's earlier works, a larger set never goes to one who has had more, and one who was at most a work ahead of another still is. Getting that count right, which takes matching a name to its aliases, is only tested. So are settling ties and the totals over a whole term. That no name matches another's alias is assumed, and the chance is about one in 500 billion for each pair in a draw.
- **Refused histories.** If a history can't be read or is refused, the draw doesn't begin, and the output folder isn't opened. Telling that a file isn't a history is only tested.
- **Reuse terms.** Every work in a draw was read as public domain. A record is read so just when it says CC0 or public domain, its field for a copyright notice is absent or blank, and no notice was found in its credit line. Finding one there, and asking the museums for those fields, are only tested.
- **No false rejections.** A drawn work is turned away only if it's skipped, its terms are unclear, it's outside the period, it repeats an earlier pick or a work in the history, or no usable image was found for it. Looking for the image at the right address is only tested.
- **Skipping.** A skipped record is never dealt. If it's drawn, it's rejected as skipped, and its image isn't asked for. Reading a work's name from `--skip` is only tested.
- **Even shares.** Students' shares of each category differ by at most one, and so do the sizes of their sets.
- **Categories.** Each work was begun in its category's period, and no two categories of one medium share a year. If both periods and media are given, the categories are just those. Reading a work's year, searching for the right medium and years, and the default categories are only tested.
- **Shortages.** A category's count is the number of works that the students really have. It counts as unfilled just when the class has too few, which is so whenever any student goes short.
- **Using up a category.** The shuffle gives no position in a search twice, and a category ends short only after as many works were tried as the two museums listed. Reading their counts, and finding the work at a position, are only tested.
- **Unusable works.** A draw rejects at most 49 works for their terms or images for each work that it picks, and one for each that it rejects as "dealt before", plus 98. Other rejections have no such limit, so a category that's full of duplicates may be read to its end. Stopping just when one museum's count reaches 50 is only tested.
- **Failed calls.** If a call for a count, a page or an image fails for good, the draw stops. An image that's asked for is passed over only if its own address gives a 404 or 410, with no redirect, or it's an image of another kind than JPEG. So a JPEG that's cut short is never passed over. Knowing the other kinds by their first bytes, and noticing a reply that's malformed, are only tested.
- **Publishing.** A draw's folder gets its real name only after it's synced, and not if a page, an image or its history couldn't be put in it. What that leaves after a crash is only tested.

## What's only tested
- The folders, pages and report show the draw that was made, with the right names, categories, captions and credits. On generated collections they're compared with a plain draw (src/plain_draw.tests), which also notices if a change gives an old seed new sets.
- A roster's blank-looking lines are skipped, and a name keeps a joiner or a variation selector that shapes its last letter.
- The same seed gives the same files, even on a bad network. A redirect to a 404, or a page in an image's place, stops the draw.
- Every count, page and image gets five tries if the trouble looks temporary, however many other calls have failed. `PROGRAM=tmp/fairdraw slow/flaky.py` tries a flaky host in real time, which takes over a minute.
- The files are the same wherever the histories are kept, and in whatever order or however often they're named. A followed draw is left as it was.
- A history with names gives the same files as the same history with aliases. The refusal of a damaged one quotes no name.
- A draw that several histories tell of is handed on once, whichever builds saved them.
- Following a year of 40 draws for 30 students adds less than a second, with either kind of history.
- A record at two positions stops the draw, and one in two searches doesn't.
- An image that stops the draw is explained in plain words, with how to skip it.
- Picks are spread evenly over both collections, and only the pages needed are fetched, each once for its category.
- A draw is saved whole or not at all, and never replaces another, despite a kill, a power cut, a failing disk or a second run.
- Calls to Chicago stay within its limits.

The stand-ins send only the fields that are asked for. But their field names and type ids come from the same memory as the program's, so the tests catch a change to those, and not a mistake in both.

## What's checked as it runs
Each page of results is checked, as it arrives, against the count that the museum gave. Its records are checked against those that the search has already given. Each image is checked to reach a JPEG's end mark, but isn't decoded.
