# Notes

## Open questions
- **Who may withdraw a separation?** SPEC.md doesn't say. Only the researcher who made it may, or
  else anyone could overrule a colleague in two commands. That's why researchers sign in. If one
  leaves, the operator can give a new token to their name.
- **May fragments that don't touch be joined?** They may, since a lost or folded section leaves
  gaps in a real cell.
- **What is the score of a link that a researcher made?** It's 1, the highest, whatever the software
  gave it. A split can still cut it, if nothing weaker will do.

## Rules that must always hold
1. Every fragment belongs to exactly one cell, and a cell is one connected piece.
2. A split leaves no cell with fragments of both marked groups, and no other cut that does so has a
   lower total score.
3. No merge undoes my separation until I withdraw it, even by way of other fragments.
4. A cell's identity always means the same fragments in the same color. A cell that changes gets a
   new identity, and an old one is never used again.
5. If I name an outdated cell, my edit applies to the fragments that I was looking at, or it's
   refused. The server never guesses.
6. I'm told of every change to a cell that I'm viewing, once and in order, with the identities and
   colors that everyone else sees.
7. An edit happens whole or not at all, and one that anybody was told of is never lost.
