# Reviews

## 2027-01-08, of 71eefe6
I found two bugs, and no wrong cell, cut, score or notice.

### Bugs, worst first
**1. A split can take a minute, and everybody's edits wait for it.** The cell is a chain of strong
links, with one fragment that's weakly joined to all the others:

    awk 'BEGIN { print "threshold 0.00001"; for (i = 1; i < 100000; i++) {
      print "link 0", i, "0.00001"; if (i > 1) print "link", i - 1, i, 0.9 } }' > hub.txt

- Input: start on that volume, and send `SPLIT 1 99999`.
- Right: the cut `0-1,1-2` within seconds. The volume is within the limits, and README.md gives up
  to 3 s for a cell of 100,000. With the weak links at 0.001, the same split takes 0.6 s.
- Seen: that cut after 54 s, and another researcher's `SCORE 2 3 0.9` waited as long. The split's
  `PREVIEW` took 53 s. Queries were still answered.
- It took 2.3 s at 20,000 fragments and 15 s at 50,000. With random scores, from 0.5 to 1 along the
  chain and up to 0.0001 to fragment 0, splits between inner fragments took 6 to 35 s. Every slow
  case had a very low threshold. I found none at the default of 0.5.

**2. When memory runs short, a preview shows an edit that's then refused.** This one is minor.
- Input: start on the sample with `STET_MEMORY=200M`. Send `SPLIT 8,8,…,8 10`, with 32,001 eights,
  and withdraw it, until the split gets `ERR unsaved` (about 470 times). Then send
  `PREVIEW MERGE 1 8` and `MERGE 1 8`.
- Right: both get `ERR unsaved`, or both work. README.md says that previews get `unsaved` too when
  memory is short, and rule 9 in NOTES.md says that the request does what its preview showed.
- Seen: `OK c1,c2 1+2+3+4+5+6+7+8+9 1-8`, and then `ERR unsaved`, for 600 pairs in a row. `SPLIT 1 7`
  did the same. It's only at the edge of the limit: in two other runs, both worked again 15 s later.

### For the owner to decide
I saw each of these. README.md or NOTES.md names the first five, and they could hurt a user.
1. **Should an undo wipe out somebody else's correction?** After ann's `SPLIT 1 7`, bo's
   `SCORE 4 5 0.95` and ann's `UNDO 1`, 4-5 is at 0.6 again, and neither is warned. After
   `MERGE 9 10`, `SCORE 9 10 0.7` and `UNDO 1`, the scored link is gone.
2. **Should a separation protect the links that it cut?** After ann's `SPLIT 1 7` cuts 4-5, bo's
   `SPLIT 1 2` and `MERGE 4 5` put all of ann's first cell but fragment 1 back with 7.
3. **Should a merge join every link between the cells?** `SPLIT 2 4` costs 1.55. After `WITHDRAW 1`
   and `MERGE 2 4` it costs 1, since 3-4 stays apart. So later cuts are drawn to the mended place.
4. **Should a researcher have a quota?** With 200 MB, one researcher's 25 connections got another
   `BYE full`, and the splits in bug 2 stopped others' edits after 2 s.
5. **Should cells that touch always differ in color?** In a volume of 361 lone fragments with
   `link 1 361 0.4`, both of those are `#3cf06f`, so they look like one cell.
6. **Should the server refuse a volume that looks incomplete?** A file that's empty or is cut off
   inside a score loads with no warning, and the folder keeps it for good. The sample with only CR
   between its lines loads as no fragments at all.
7. **Should README.md warn about the data folder?** If it's moved aside and a copy is put in its
   place while the server runs, one more edit gets `OK`, and is saved only in the moved folder. If
   the log's end is cut off after a kill, the last edit is dropped at the next start. The store logs
   both, and the second can't be told from a torn write.
8. **Should README.md ask for more memory?** It says about 350 MB for the largest volume. With that
   as the limit, the first start exits with "memory is full". It works with 380 MB.

### What I tried, and found sound
- A separate model that tries every cut, against the built server: 94,000 random edits on 376
  volumes, with previews, queries, a viewer and about 900 restarts. The volumes had ties, scores of
  0 and 19-digit fragments.
- Twelve editors and four viewers at once, ended by SIGKILL or SIGTERM. Every confirmed edit was
  kept, and notices came once and in order.
- Strangers, 300 wrong tokens, repeated edits, odd spellings of scores, and lines that were cut off,
  slow, too long or interrupted by a notice.
- A second server on the folder, also through a link, and each data file removed or cut short.
- One folder taken through the builds from before undos and before `SCORE`, and then this one.
- The largest volumes in 16 other shapes, with up to 4,000 marks a side, where no split took over
  2 s. A split and an undo of 200,000 links, and a split into 3,000 cells.

## 2027-01-08, second review, of 7494fda
I looked where the first review didn't, mostly at large cells under a memory limit. I found two more
bugs, and no lost edit or wrong answer. The code is unchanged, so the two above are still open.

### Bugs, worst first
**3. When memory is short, a request on a large cell gets no reply, and its connection is reset.**

    awk 'BEGIN { for (i = 1; i < 20000; i++) print "link", i - 1, i, 0.9 }' > chain.txt

- Input: start on that volume with `STET_MEMORY=100M`. To fill the history, send `SPLIT 0,0,…,0 1`,
  with 32,001 zeros, and undo it, until the split gets `ERR unsaved` (221 times, in a minute). Then
  send `SPLIT 5 9`, `PREVIEW SPLIT 5 9` or `SCORE 5 6 0.5`.
- Right: `ERR unsaved`. README.md says that these get it once three quarters of the memory is used,
  and that each request gets one line.
- Seen: each time, a reset with no `ERR` or `BYE`. It was the same 20 s later, and after a restart.
  The edit wasn't saved, but the researcher can't tell that, and loses what they were watching.
- Queries can fail too. Just after the memory filled, `FIND c1`, `WATCH c1` and `FRAGMENTS c1` were
  reset in two runs of three. So was `CELLS`, with 100,000 lone fragments and a full 350 MB.
- A split in a cell of 5,000 was reset too, and so were edits in a grid of 99,000 with 400 MB. It
  needs no long lines: on bug 4's volume with 400 MB, ten rounds of `SPLIT 0 50000` and its undo
  worked, and the next split was reset, with only 194 MB of data.

**4. A split that cuts very many links disconnects some viewers without telling them.** This one
needs a far larger cut than is usual, but no history.

    awk 'BEGIN { print "threshold 0.000001"; for (i = 0; i < 50000; i++) {
      if (i) { print "link", i - 1, i, 1; print "link", i + 49999, i + 50000, 1 }
      for (j = i; j < i + 8 && j < 50000; j++) print "link", i, j + 50000, "0.000001" } }' > pair.txt

- Input: start on that volume with `STET_MEMORY=400M`. Have 45 connections `WATCH c1` and keep
  reading. Send `SPLIT 0 50000` on another, which cuts about 400,000 links.
- Right: all 45 get `CHANGED`, by rule 6 in NOTES.md. The server let them all in, and has more than
  the 350 MB that README.md asks for.
- Seen: the split got `OK`, 37 viewers were told, and 8 were reset with no notice or `BYE`, in each
  of four runs. With 30 viewers, all were told.
- With 18-digit fragments, 7 of 25 viewers were reset at 600 MB, and 15 of 50 at 1 GB. With no limit
  and 30 viewers, all were told, and the server took 1.2 GB.

### For the owner to decide
9. **How much memory should README.md ask for?** This adds to question 8. With 18-digit fragments,
   bug 4's volume doesn't load with 420 MB, and does with 450. README.md also gives no cost for
   separations. Ten researchers at their quota took about 400 MB more, and a merge of two lone
   fragments, one of which those separations all marked, then took 1.3 s.

### What I tried, and found sound
- 92 kills while the log was being rewritten, and 16 during the first load. 300 flipped bits
  in the data folder, each of which gave exit code 4 or changed no answer. A real failed write, by a
  limit on file size, and the recovery from it. Restarts with the memory full.
- 15,000 mixed edits by five researchers in a volume of 4,900 fragments, for time, memory and a
  restart. 66 splits and previews of the largest cell at once, and floods of 1,000 heavy queries.
  Another client's query never waited over 0.03 s.
- Batches of 3,000 edits, followed by a half close, a blank line or SIGTERM. Lines at the edge of
  64 KB, and viewers that were silent for a minute after a line that came in two parts.
- Bug 1 at the default threshold, in 18 more shapes with hubs, tapers and parallel paths, where no
  preview of a split took over 3 s. Fragments whose numbers differ only in their high bits.
- Odd values of RESEARCHERS. Volumes with a byte order mark, CRLF, tabs, NULs or another encoding,
  given twice over, at the edge of 64 MB, or through a pipe. A data folder that holds the volume,
  other files and another data folder.
