# Notes

## Open questions
- The spec names no museums. These are the Cleveland Museum of Art and the Art Institute of Chicago, which need no key, state each work's reuse terms, and can be searched by date and type.

## Rules that must always hold
1. No work goes to two students, or twice to one.
2. A work with unclear reuse terms is never included.
3. The same seed and unchanged collections give the same sets. A network fault may stop a draw, but never changes it.
4. When a category runs short, students' shares of it differ by at most one, and the teacher is told.
5. A work on a museum's last page has the same chance as one on its first.
6. Only the pages that hold a drawn position are fetched.
7. A draw is saved whole or not at all, and never replaces an earlier one.
