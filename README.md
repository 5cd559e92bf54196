# Fair Draw of Artworks
`fairdraw` deals each art student a study set of public-domain works from the Cleveland Museum of Art and the Art Institute of Chicago. For each period and medium it asks both museums for a count, draws random positions, and fetches only the pages that hold them. It replaces a work that has unclear reuse terms, has no usable image, or duplicates another pick.

**It has only been run against stand-ins for the museums,** since it was written without a network. NOTES.md says what it assumes of their services.

## Running it
Build it with `stet build -o tmp/fairdraw`, and keep the TLS helper that's written beside it. List the class with one name on each line:

    printf 'Ann Lee\nBo Diaz\n' > class.txt
    tmp/fairdraw class.txt sets --seed 42
    tmp/fairdraw class.txt sets --each 2 --medium drawing --medium print --period 1500..1699

| Option | Meaning | Default |
|-|-|-|
| `--seed N` | Repeats a draw | A new seed, which is printed |
| `--each N` | Works for each student in each category | 1 |
| `--period FIRST..LAST` | Years in which a work was begun, negative for BCE. May be repeated, without overlap | 1400..1599, 1600..1799, 1800..1929 |
| `--medium NAME` | drawing, painting, print, photograph or sculpture. May be repeated | drawing, painting, print |

A category is one medium in one period. The first example prints how each category was filled, and saves:

    sets/draw-42/report.txt              unfilled categories, and who has what
    sets/draw-42/01-ann-lee/index.html   her images, with captions and credits
    sets/draw-42/01-ann-lee/*.jpg
    sets/draw-42/02-bo-diaz/…

Chicago allows 60 calls a minute, so expect a class of 30 to take some minutes. To use a mirror, set `CLEVELAND_URL`, `CLEVELAND_IMAGES_URL`, `CHICAGO_URL` or `CHICAGO_IMAGES_URL`.

| Exit code | Meaning |
|-|-|
| 0 | The sets are saved, and every category is filled |
| 1 | The sets are saved, but a category ran short |
| 2 | There's a mistake in the options, the roster or a setting |
| 3 | A museum failed, and nothing was saved. Run it again with the same seed |
| 4 | The sets couldn't be saved, this seed's draw is already there, or another run is using the folder |

## What's proved
- In a draw, no two works have the same museum record, the same image hash, or the same artist and title, whether they go to two students or to one. How artists and titles are compared is only tested.
- Every work in a draw was read as public domain. Reading the terms from a museum's record is only tested.
- Students' shares of each category differ by at most one, and so do the sizes of their sets. That a work belongs in its category is only tested.
- No position in a category is drawn twice, and a category ends short only after as many draws as the museums listed works. Finding the work at a position is only tested.

## What's only tested
- The same seed gives the same files, even on a bad network.
- Picks are spread evenly over both collections, and only the pages needed are fetched.
- The folders, pages and report show the draw that was made.
- A draw is saved whole or not at all, despite a kill, a power cut, a failing disk or a second run.

Each page of results is checked, as it arrives, against the count that the museum gave.
