# Notes

## Open questions
- **Who may withdraw a separation?** SPEC.md doesn't say. Only the researcher who made it may, or
  else anyone could overrule a colleague in two commands. That's why researchers sign in. If one
  leaves, the operator can give a new token to their name.
- **May fragments that don't touch be joined?** They may, since a lost or folded section leaves
  gaps in a real cell.
- **What is the score of a link that a researcher made?** It's 1, the highest, whatever the software
  gave it. A split can still cut it, if nothing weaker will do.

## Rules that must always hold
1. Every fragment belongs to exactly one cell, and a cell is one connected piece.
2. A split leaves no cell with fragments of both marked groups, and no other cut that does so has a
   lower total score.
3. No merge undoes my separation until I withdraw it, even by way of other fragments.
4. A cell's identity always means the same fragments in the same color. A cell that changes gets a
   new identity, and an old one is never used again.
5. If I name an outdated cell, my edit applies to the fragments that I was looking at, or it's
   refused. The server never guesses.
6. I'm told of every change to a cell that I'm viewing, once and in order, with the identities and
   colors that everyone else sees.
7. An edit happens whole or not at all, and one that anybody was told of is never lost.

## Other rules
- A merge joins one link. Any others between the two cells stay apart, and a later split doesn't
  count them.
- If a merge that names a cell has several equally strong links to choose from, it takes the one
  with the lowest fragments. Two cells of one fragment each are joined even if they don't touch.
- Of several equally weak cuts, a split takes the one nearest to its first group.
- A split's marks may be in several cells. Only a cell with marks of both groups is cut, and if
  there's none, the separation is still made. A cut can leave more than two cells.
- A split numbers its new cells in order of the cells that they came from, and then of their lowest
  fragments.
- A separation holds apart just the fragments that it marks, and not the whole cells that it made.
  It binds its own researcher too.
- A merged cell keeps the color of the larger of the two, or in a tie the older. After a split, the
  largest piece keeps it, or in a tie the one with the lowest fragment. There are 360 colors, so
  cells can share one.
- Nobody is shown an edit while it's `uncertain`. If the disk recovers, the edit is dropped, and the
  next one takes its number and its new identities.
- A data folder keeps its first volume. The server exits with 2 if `--volume` differs from it in any
  byte, or if the file gives a link twice, links a fragment to itself or has a threshold of 0. If
  there are several thresholds, the last applies to every link.
- A researcher's name has only ASCII letters, digits and `. - _ @`.
- A client is dropped if it's silent for 30 s before it signs in, takes 30 s over a line, or reads
  nothing that it's sent for a minute. Otherwise it may stay silent for good.
