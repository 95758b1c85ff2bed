# Notes

## Open questions
- **Who may withdraw a separation?** SPEC.md doesn't say. Only the researcher who made it may, or
  else anyone could overrule a colleague in two commands. That's why researchers sign in. If one
  leaves, the operator can give a new token to their name.
- **May fragments that don't touch be joined?** They may, since a lost or folded section leaves
  gaps in a real cell.
- **What is the score of a link that a researcher made?** It's 1, the highest, whatever the software
  gave it. A split can still cut it, if nothing weaker will do.
- **Should a researcher's history or connections be limited?** Neither is, since researchers are
  trusted colleagues and a cap would also stop honest work. So a runaway client can take every
  connection, or fill the memory and stop everybody's merges and splits until more is added. It took
  470 of the longest splits, each withdrawn again, to fill a server of 200 MB. The alternatives are
  quotas, or keeping the history on disk.
- **Should a separation also protect the links that it cut?** It holds apart just the fragments that
  it marks. So in the sample, after ann's `SPLIT 1 7` has cut 4-5, bo can `SPLIT 1 2` and then
  `MERGE 4 5`. Protecting the cut would stop that, but would also bind people to the server's guess.
- **Should a merge join every link between the two cells?** It joins one. The others stay apart, and
  a later split doesn't count them. So a cut of many links that's merged again costs only 1 the next
  time.
- **Should every two neighboring cells differ in color?** A split-off piece only has to differ from
  the largest. There are 360 colors, so other cells can look alike or share one.
- **Should connections be encrypted?** They aren't, so anyone who can read the network gets tokens.
- **Should a volume with no fragments be refused?** It's accepted, and the folder then keeps it.

## Rules that must always hold
1. Every fragment belongs to exactly one cell, and a cell is one connected piece.
2. A split leaves no cell with fragments of both marked groups, and no other cut that does so has a
   lower total score.
3. No merge undoes my separation until I withdraw it, even by way of other fragments.
4. A cell's identity always means the same fragments in the same color. A cell that changes gets a
   new identity, and an old one is never used again.
5. If I name an outdated cell, my edit applies to the fragments that I was looking at, or it's
   refused. The server never guesses.
6. I'm told of every change to a cell that I'm viewing, once and in order, with the identities and
   colors that everyone else sees.
7. An edit happens whole or not at all, and one that anybody was told of is never lost.

## Other rules
- If a merge that names a cell has several equally strong links to choose from, it takes the one
  with the lowest fragments. Two cells of one fragment each are joined even if they don't touch.
- Of several equally weak cuts, a split takes the one nearest to its first group.
- A split's marks may be in several cells. Only a cell with marks of both groups is cut, and if
  there's none, the separation is still made. A cut can leave more than two cells.
- A split numbers its new cells in order of the cells that they came from, and then of their lowest
  fragments.
- A separation binds its own researcher too.
- A merged cell keeps the color of the larger of the two, or in a tie the older. After a split, the
  largest piece keeps it, or in a tie the one with the lowest fragment.
- Nobody is shown an edit while it's `uncertain`. If the disk recovers, the edit is dropped, and the
  next one takes its number and its new identities.
- A data folder keeps its first volume. The server exits with 2 if `--volume` differs from it in any
  byte, or if the file gives a link twice, links a fragment to itself or has a threshold of 0. If
  there are several thresholds, the last applies to every link.
- A researcher's name has only ASCII letters, digits and `. - _ @`.
- A client is dropped if it's silent for 30 s before it signs in, takes 30 s over a line, or reads
  nothing that it's sent for a minute. Otherwise it may stay silent for good.
