# Notes

## Rules that must always hold
1. Every fragment belongs to exactly one cell, and a cell is one connected piece.
2. A split leaves no cell with fragments of both marked groups, and no other cut that does so has a
   lower total score.
3. No merge or undo brings the sides of my separation together, even by way of other fragments,
   until I withdraw it or undo its split.
4. A cell's identity always means the same fragments in the same color. A cell that changes gets a
   new identity, and an old one is never used again.
5. If I name an outdated cell, my edit applies to the fragments that I was looking at, or it's
   refused. The server never guesses.
6. So long as I keep reading, I'm told of every change to a cell that I'm viewing, whole, once and
   in order, however large it is, with the identities and colors that everyone else sees.
7. An edit happens whole or not at all, and one that anybody was told of is never lost.
8. An undo puts back each link that the edit changed, just as the edit found it. It changes no other
   link, and ends no other separation.
9. A preview changes nothing and tells no viewer. With no edit between, the request then does just
   what the preview showed, unless it can't be saved. While edits are being refused for lack of
   memory, so are previews. Very near the limit the two can differ, as README.md says under
   [When memory is short](README.md#when-memory-is-short).
10. Scoring a link joins and cuts nothing, and changes no other link, no cell and no separation.
11. A scoring reports just the score that the link had, and the one that it was given.
12. Every link in a volume's file is loaded, or the file is refused.
13. Each request of mine gets one reply, even when memory is short, and a refusal for lack of memory
    changes nothing. But a connection can be reset if the data alone nearly fills the memory, as
    README.md says under [When memory is short](README.md#when-memory-is-short).
14. If my line arrives within 30 s, I'm not dropped for being slow, whatever anybody else does. If
    it doesn't, it's never carried out. I get any notices that I'm behind with, and then `BYE idle`.

## Other rules
**Merges**
- Two cells of one fragment each may be merged even if they don't touch, as two fragments may, since
  a lost or folded section leaves gaps in a real cell.
- A merge joins one link, and gives it a score of 1, whatever the software or a researcher gave it.
  A split can still cut it, if nothing weaker will do.
- The other links between the two cells stay apart, and a later split doesn't count them. So a cut
  of many links that's merged again, and not undone, costs only 1 the next time.
- If a merge that names a cell has several equally strong links to choose from, it takes the one
  with the lowest fragments.

**Splits and separations**
- Of several equally weak cuts, a split takes the one nearest to its first group.
- A split's marks may be in several cells. Only a cell with marks of both groups is cut, and if
  there's none, the separation is still made. A cut can leave more than two cells.
- A split numbers its new cells in order of the cells that they came from, and then of their lowest
  fragments.
- A separation binds its own researcher too. It belongs to their name and not their token, so if
  they leave, the operator can give that name a new token and withdraw it.
- A separation holds apart just the fragments that it marks, and doesn't protect the links that it
  cut. So in the sample, after ann's `SPLIT 1 7` has cut 4-5, bo can `SPLIT 1 2` and then
  `MERGE 4 5`.

**Scores**
- `SCORE` reads a score as the volume's file does, by its value. So `.5`, `+0.5`, `5e-1` and
  `0.5000000` all mean 0.5. Nothing is rounded.

**Undos and previews**
- An undo ends a cell that holds an end of its links even if the cell's fragments stay together. It
  numbers all the new cells in order of their lowest fragments.
- Undoing a merge makes no separation, and removes the link if the merge created it.
- When an undo replaces a corrected score, nobody is warned, even if somebody else gave it.
- A preview takes its turn among the edits, so it waits for those before it, and later ones wait for
  it. While the store is refusing edits it gets `unsaved` too, but never `uncertain`. It writes
  nothing, so it can't foresee that a write will fail, as on a full disk.
- When the memory is full, a withdrawal usually still works, and so may an undo that removes a link
  or a separation. That undo's preview gets `unsaved`, like any other.

**Colors**
- Cells that come together, by a merge or an undo, keep the color of the largest, or in a tie the
  oldest. When a cell falls apart, its largest piece keeps the color, or in a tie the one with the
  lowest fragment.
- But if all of an undo's new cells have just the fragments of those that the undone edit ended, one
  for one, each gets its old color back.
- There are 360 colors, so cells can look alike or share one, even if they're neighbors, or two of
  the smaller pieces of one split.

**Data and connections**
- Nobody is shown an edit that a disk fault left `uncertain`. If the disk recovers, it's dropped,
  and the next one takes its number and its new identities.
- An edit is also `uncertain` if memory runs out as it's being saved, and the history then has a new
  edit by its researcher, or can't be checked. If it was saved, it stands, and viewers are told.
- A large reply counts as used memory until its client has read it, so slow readers can bring
  `unsaved` and `busy` a little sooner.
- A researcher's history and connections have no quota, since researchers are trusted colleagues. So
  a runaway client can take every connection, or fill the memory and stop everybody's edits until
  more is added.
