# Reviews

## 2027-01-08, of 71eefe6
I found two bugs, and no wrong cell, cut, score or notice.

### Bugs, worst first
**1. A split can take a minute, and everybody's edits wait for it.** The cell is a chain of strong
links, with one fragment that's weakly joined to all the others:

    awk 'BEGIN { print "threshold 0.00001"; for (i = 1; i < 100000; i++) {
      print "link 0", i, "0.00001"; if (i > 1) print "link", i - 1, i, 0.9 } }' > hub.txt

- Input: start on that volume, and send `SPLIT 1 99999`.
- Right: the cut `0-1,1-2` within seconds. The volume is within the limits, and README.md gives up
  to 3 s for a cell of 100,000. With the weak links at 0.001, the same split takes 0.6 s.
- Seen: that cut after 54 s, and another researcher's `SCORE 2 3 0.9` waited as long. The split's
  `PREVIEW` took 53 s. Queries were still answered.
- It took 2.3 s at 20,000 fragments and 15 s at 50,000. With random scores, from 0.5 to 1 along the
  chain and up to 0.0001 to fragment 0, splits between inner fragments took 6 to 35 s. Every slow
  case had a very low threshold. I found none at the default of 0.5.

**2. When memory runs short, a preview shows an edit that's then refused.** This one is minor.
- Input: start on the sample with `STET_MEMORY=200M`. Send `SPLIT 8,8,…,8 10`, with 32,001 eights,
  and withdraw it, until the split gets `ERR unsaved` (about 470 times). Then send
  `PREVIEW MERGE 1 8` and `MERGE 1 8`.
- Right: both get `ERR unsaved`, or both work. README.md says that previews get `unsaved` too when
  memory is short, and rule 9 in NOTES.md says that the request does what its preview showed.
- Seen: `OK c1,c2 1+2+3+4+5+6+7+8+9 1-8`, and then `ERR unsaved`, for 600 pairs in a row. `SPLIT 1 7`
  did the same. It's only at the edge of the limit: in two other runs, both worked again 15 s later.

### For the owner to decide
I saw each of these. README.md or NOTES.md names the first five, and they could hurt a user.
1. **Should an undo wipe out somebody else's correction?** After ann's `SPLIT 1 7`, bo's
   `SCORE 4 5 0.95` and ann's `UNDO 1`, 4-5 is at 0.6 again, and neither is warned. After
   `MERGE 9 10`, `SCORE 9 10 0.7` and `UNDO 1`, the scored link is gone.
2. **Should a separation protect the links that it cut?** After ann's `SPLIT 1 7` cuts 4-5, bo's
   `SPLIT 1 2` and `MERGE 4 5` put all of ann's first cell but fragment 1 back with 7.
3. **Should a merge join every link between the cells?** `SPLIT 2 4` costs 1.55. After `WITHDRAW 1`
   and `MERGE 2 4` it costs 1, since 3-4 stays apart. So later cuts are drawn to the mended place.
4. **Should a researcher have a quota?** With 200 MB, one researcher's 25 connections got another
   `BYE full`, and the splits in bug 2 stopped others' edits after 2 s.
5. **Should cells that touch always differ in color?** In a volume of 361 lone fragments with
   `link 1 361 0.4`, both of those are `#3cf06f`, so they look like one cell.
6. **Should the server refuse a volume that looks incomplete?** A file that's empty or is cut off
   inside a score loads with no warning, and the folder keeps it for good. The sample with only CR
   between its lines loads as no fragments at all.
7. **Should README.md warn about the data folder?** If it's moved aside and a copy is put in its
   place while the server runs, one more edit gets `OK`, and is saved only in the moved folder. If
   the log's end is cut off after a kill, the last edit is dropped at the next start. The store logs
   both, and the second can't be told from a torn write.
8. **Should README.md ask for more memory?** It says about 350 MB for the largest volume. With that
   as the limit, the first start exits with "memory is full". It works with 380 MB.

### What I tried, and found sound
- A separate model that tries every cut, against the built server: 94,000 random edits on 376
  volumes, with previews, queries, a viewer and about 900 restarts. The volumes had ties, scores of
  0 and 19-digit fragments.
- Twelve editors and four viewers at once, ended by SIGKILL or SIGTERM. Every confirmed edit was
  kept, and notices came once and in order.
- Strangers, 300 wrong tokens, repeated edits, odd spellings of scores, and lines that were cut off,
  slow, too long or interrupted by a notice.
- A second server on the folder, also through a link, and each data file removed or cut short.
- One folder taken through the builds from before undos and before `SCORE`, and then this one.
- The largest volumes in 16 other shapes, with up to 4,000 marks a side, where no split took over
  2 s. A split and an undo of 200,000 links, and a split into 3,000 cells.
