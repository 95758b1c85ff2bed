# Joint Cell Tracing

This is a TCP server on which researchers correct a map of nerve cells together. Software has divided an electron microscope volume into *fragments*, and has given each *link* between two that touch a score, for how likely they are to belong to the same *cell*.

Where the software was wrong, a researcher can merge two cells, or split one by marking two groups of fragments. The server then cuts the weakest links between the groups, and records a *separation*, which stops anyone from merging them again. Changed cells get new identities, and whoever is viewing them is told. Researchers can also preview a merge or a split first, undo a mistake later, and correct a link's score.

## Trying it

Build the server, and start it on the sample volume.

    stet build
    RESEARCHERS=ann:ann-0123456789abcdef,bo:bo-0123456789abcdef \
      tmp/main --listen 127.0.0.1:7400 --data data --volume sample/volume.txt

Connect from another terminal. Any client that sends lines will do, such as `nc 127.0.0.1 7400` or this one.

    curl -sN telnet://127.0.0.1:7400

Then type each line that's marked with `>`, without the mark. The first has to come within 30 s. In this session, ann splits two cells that the software ran together, merges a branch into one of them, and undoes that merge.

    > HELLO ann-0123456789abcdef
    OK ann
    > WATCH 1
    OK c1:#3cf06f:7
    > PREVIEW SPLIT 1 7
    OK c1 1+2+3+4,5+6+7 4-5 0.6
    > SPLIT 1 7
    CHANGED 1 ann split c1 c4:#3cf06f:4,c5:#f03ca5:3 4-5 0.6 1 7
    OK 1 ann split c1 c4:#3cf06f:4,c5:#f03ca5:3 4-5 0.6 1 7
    > MERGE c1 c2
    ERR ambiguous c1 c4,c5
    > MERGE c4 c2
    CHANGED 2 ann merge c2,c4 c6:#3cf06f:6 1-8
    OK 2 ann merge c2,c4 c6:#3cf06f:6 1-8
    > MERGE 9 7
    ERR separated 1:ann
    > WITHDRAW 1
    OK 3 ann withdraw - - 1
    > FIND c2
    OK c6:#3cf06f:6
    > EDITS c6
    OK 1:ann,2:ann
    > UNDO 2
    CHANGED 4 ann undo c6 c7:#3cf06f:4,c8:#a23cf0:2 1-8 2
    OK 4 ann undo c6 c7:#3cf06f:4,c8:#a23cf0:2 1-8 2

Ctrl-C stops the client or the server. To start afresh, stop the server and remove the folder `data`.

## Running a server

| Setting | What it gives |
|-|-|
| `--listen HOST:PORT` | The address that clients connect to. |
| `--data FOLDER` | The folder that keeps the volume and its edits. |
| `--volume FILE` | The volume to start from. The first start copies it into the folder, so later starts don't need it. |
| `RESEARCHERS` | A `NAME:TOKEN` for each person, with commas between. A name has only ASCII letters, digits and `. - _ @`. |
| `STET_MEMORY` | How much memory the server may use, as in `STET_MEMORY=2G`. Without it, that's the container's limit, or else all of the machine's. See [Memory](#memory) for how much it needs. |

The last two are environment variables. Make real tokens from 16 random bytes. Nothing is encrypted, including the tokens, so use a tunnel on a network that you don't trust.

**Don't move or replace the data folder while the server runs.** An edit may then get `OK` and be saved only in the moved folder.

The server exits with 2 for a bad setting or volume, 3 if another server is using the folder, 4 if the folder is damaged, and 1 for any other failure.

An older build's folder opens as it is, even if that build missed links in its volume or accepted an empty one. A build from before `SCORE` can't open the folder again after a scoring, and one from before `UNDO` can't after a new merge or an undo either.

## The volume's file

A volume is a text file, such as sample/volume.txt, with these kinds of lines.

| Line | What it means |
|-|-|
| `link A B SCORE` | Fragments A and B touch. They have to differ, and each link is given once. |
| `fragment A` | Fragment A exists, even if it touches nothing. |
| `threshold SCORE` | Links that score at least this start out *joined*. It has to be above 0, and is 0.5 if no line gives it. If several do, the last applies to every link. |

A cell is a set of fragments that joined links connect. A fragment is a whole number from 0 up, and a score is from 0 to 1, with up to six places. A comment begins with `#`, and a line ends at LF, CRLF or CR.

A file with a bad line or no fragments is refused, and the folder can then take another. Otherwise the folder keeps its first volume for good, and refuses a `--volume` that differs in any byte. A file that's been cut short can't always be told from a whole one, so check your copy before the first start.

## The protocol

Each request is a line, and gets one line that begins with `OK` or `ERR`. A list has commas between its items, or is `-` if it's empty. A cell is described by its identity, color and number of fragments, as in `c4:#3cf06f:4`.

A TARGET is a fragment, such as `7`, or a cell, such as `c4`. An identity always means the same fragments, so an outdated cell is traced to wherever those are now.

| Request | What it does, and what follows `OK` |
|-|-|
| `HELLO TOKEN` | Signs in, and has to come first. Your name. |
| `CELLS` | All the current cells. |
| `FIND TARGET` | The current cells that have its fragments. |
| `FRAGMENTS CELL` | Its fragments, even if it's outdated. |
| `LINKS FRAGMENT` | Its links, each as `OTHER:SCORE:joined` or `OTHER:SCORE:apart`. |
| `HISTORY CELL` | The cell, the edit that made it, and the edit that ended it, with `-` for none. |
| `EDIT NUMBER` | That edit. |
| `EDITS TARGET` | The merges and splits, not yet undone, that joined or cut a link of its fragments, as `NUMBER:RESEARCHER`, oldest first. |
| `SEPARATIONS TARGET` | The standing separations that mark its fragments, as `NUMBER:RESEARCHER`. |
| `WATCH TARGET`, `UNWATCH TARGET` | Starts or stops viewing the cells that `FIND` would list. Those cells. |
| `MERGE TARGET TARGET` | Joins two fragments, or else the strongest link between the targets. The edit. |
| `SPLIT TARGETS TARGETS` | Cuts the weakest links between two lists of targets, and keeps them apart by a separation, which has this edit's number. The edit. |
| `WITHDRAW NUMBER` | Ends a separation of yours, without joining anything. The edit. |
| `UNDO NUMBER` | Takes back a merge or a split of yours, whatever was done since. Its links are put back as it found them, and a split's separation ends. The edit. |
| `SCORE FRAGMENT FRAGMENT SCORE` | Gives their link a score above 0 and at most 1, for later merges and splits to go by. It stays joined or apart, whatever the threshold. The edit. |
| `PREVIEW REQUEST` | Shows what a `MERGE`, `SPLIT` or `UNDO` would do now, or gives its refusal. `OLD PIECES LINKS`, and then for a split its total score. |

An edit is written in one of these ways, where OLD lists the identities that it ended, NEW describes the cells that it made, and a link is `A-B`.

    NUMBER RESEARCHER merge OLD NEW LINK
    NUMBER RESEARCHER split OLD NEW CUT-LINKS TOTAL-SCORE TARGETS TARGETS
    NUMBER RESEARCHER withdraw - - SEPARATION
    NUMBER RESEARCHER undo OLD NEW LINKS UNDONE-NUMBER
    NUMBER RESEARCHER score - - LINK OLD-SCORE NEW-SCORE

An undo gives its links the scores that its edit found, even if they've been corrected since. So if a split cuts in the wrong place, undo it first, and then score the link.

A preview's PIECES lists the cells that would be made, in the order that they'd be numbered, each as its fragments with `+` between.

When an edit ends a cell that you're viewing, you get `CHANGED` and the edit, and you're then viewing all of NEW in place of OLD. Notices and replies come in the order that things happened, and only for edits that are on disk. After you reconnect, `WATCH` the cells that you last knew.

| `ERR` | Why |
|-|-|
| `denied`, `unknown` | The token is wrong, or there's no such command. The connection is closed. |
| `syntax` | The arguments are wrong, or `PREVIEW` is followed by something else. |
| `missing X` | There's no such fragment, cell, edit or standing separation. |
| `same CELL` | Both sides of the merge are in this cell already. |
| `ambiguous CELL CELLS` | One side of the merge has been split into these, so choose among them. |
| `separated SEPARATIONS` | The merge or the undo would put both sides of these in one cell. |
| `apart` | The sides of the merge don't touch, so name two fragments. Or the fragments to score have no link. |
| `overlap FRAGMENT` | It's in both groups. |
| `exists NUMBER` | You've separated these groups already. |
| `forbidden RESEARCHER` | The separation or the edit is theirs. |
| `final` | The edit is a withdrawal, an undo, a scoring, or a merge that was saved before there were undos. |
| `undone NUMBER` | That undo has taken the edit back already. |
| `blocked EDITS` | These later edits joined or cut one of its links, and have to be undone first. |
| `too-many`, `quota` | A group can name 100 cells, and your standing separations can mark 1,000,000 fragments in all. |
| `unsaved`, `uncertain` | The edit wasn't saved, or may not have been, as when the disk fails. An edit or a preview that there's no memory for gets `unsaved`. |
| `busy` | There's no memory for this query, `WATCH` or `UNWATCH` just now. Your view is as it was. |

An undo gets the first that applies of `missing`, `forbidden`, `final`, `undone`, `blocked` and `separated`, and a scoring the first of `syntax`, `missing` and `apart`. A refused request changes nothing, apart from `uncertain`.

Before the server hangs up, it may send `BYE shutdown`, or else `BYE full`, `BYE idle` or `BYE too-long` for one of the limits below.

## Limits

### Sizes

A volume can have 100,000 fragments and 500,000 links, in a file of 64 MB. A request's line can have 64 KB, and a longer one gets `BYE too-long`. A split's group can name 100 cells, and each researcher has a quota of 1,000,000 marked fragments for all their standing separations.

The server takes about one connection for each 8 MB of its memory, and turns away any more with `BYE full`.

### Time

A line of any length has 30 s in all from its first byte, not counting the time that the server spends on your earlier requests. If it isn't whole by then, you get `BYE idle`, and it isn't carried out. Notices still come meanwhile, and between lines you may stay silent for good once you've signed in. You're also dropped if you're silent for 30 s before you sign in, or read nothing that you're sent for a minute.

### Memory

The largest volume needs about 400 MB, or 450 MB if its fragments have 18 digits. Large separations need more: ten researchers at their full quota took about 400 MB on top of that. The history stays in memory too, and grows by a few hundred KB for an edit that moves or names tens of thousands of fragments, or by several MB for a split that cuts 100,000 links.

### When memory is short

Once three quarters of the memory is used, merges, splits, undos and scorings get `unsaved`, and so do previews. A request that needs a lot of memory is refused sooner, with `unsaved` or `busy`. The connection stays open, with its view, and notices are sent however large they are. There are two limits to that:
- A preview can't foresee memory running out after it, even as its own edit is saved. So very near the limit, an edit can get `unsaved` though its preview got `OK`, or the other way round.
- Don't restart with less memory than the data needs. If the data alone takes seven eighths of it, a client that sends many requests at once can be reset, and from fifteen sixteenths any client can.

### Speed

Edits and previews are made one at a time, while queries go on. As measured, one takes up to 0.1 s in a cell of 5,000 fragments, and up to 3 s in a cell of 100,000, or 6 s if it changes 400,000 links. The slowest splits that are known are in cells of 100,000 with hubs, which are fragments with weak links to very many others. A sheet with three hubs took up to 7 s with hundreds or thousands of scattered marks, and a band with 100 hubs 4 s. No limit enforces these times.

## What's proved

A test tries some cases, while a proof covers every volume and every series of edits. It's proved that each fragment always belongs to exactly one connected cell, and that no edit brings the two sides of your separation together while it stands. It's also proved that a cell's identity always means the same fragments, so an old one still leads to what you were looking at. Every split is checked to have the lowest total score before it's accepted, and that check is proved.

The proofs are about what the edits do to the data. Reading your requests and the volume's file, delivering replies and notices, and keeping edits through a crash are only tested.

The rest of this part gives the exact rules. src/state/validity.stet defines them in terms of the stored rows. The proofs start from an empty folder, and trust the store's tables and indexes. Rows aren't checked again when a folder is opened, so nothing is proved of a wrong one that an older build saved.

**What the edits do** (edits.stet and state/loading.stet)
- After the volume is loaded, and after every edit, each cell is one connected piece that's joined to no other, and no fragment is in an outdated cell. No cell has both sides of a standing separation.
- A split's separation marks just the fragments that its targets stand for. The split cuts just the links that it lists, and its total is the sum of their scores.
- No other cut between a split's groups has a lower total. This is checked on every split, and the check is proved to be enough. The search for the cut isn't proved.
- Two fragments in different cells are refused a merge exactly when a separation has a side in each cell.
- A merge joins one link between its targets, even if they're outdated, and changes no other link. The new cell has all of both targets. That it picks the strongest link is only tested.
- A withdrawal is accepted exactly when the separation stands and is that researcher's.
- A scoring is accepted exactly when both fragments exist and have a link. It joins and cuts nothing, changes no other link, no cell and no separation, and never lowers a score to 0. It reports just the score that the link had, and the one that it was given and now has.
- An undo is refused exactly when the edit is missing, somebody else's, final, undone or blocked, or putting its links back would break another separation.
- An undo changes only its edit's links, and ends no separation but the split's own. Its OLD lists just the cells that hold an end of those links.
- Undoing a merge puts its link back as the merge found it. Undoing a split joins its links again. That each gets back the score that the split found is only tested, though their total is checked before each save.
- A preview saves nothing (previews.stet). That it shows what the request then does, and tells no viewer, is only tested.
- An outdated cell is traced to exactly the cells that its fragments are in now (state/tracing.stet).

These rules don't promise that an edit goes through. One that they accept can still fail if memory is short, the disk fails, or a bug causes a panic or breaks a check below. That a valid split, or a valid merge that names a cell, is accepted at all is only tested. Nothing is proved about speed or memory.

**Checked before each save** (consistency.stet). A change that breaks one of these rules isn't saved. The checks read only the rows near the change, and it's proved that this is enough for the whole volume. That today's edits pass them is only tested.
- No fragment is lost, cells are connected, and separations hold.
- A current cell's identity stands for just the fragments in it. Every identity keeps its fragments and its color, and an outdated one never becomes current again.
- A separation stays as it is, until its own researcher withdraws it or undoes its split.
- An edit's OLD and NEW are just the cells that it ended and made.
- The folder keeps its first volume.

**Viewers and colors**
- A viewer is due a notice exactly when an edit ends a cell in their view. They then view the new cells in place of the old, and lose no others (viewer.stet). Delivering the notices is only tested.
- The hue that's chosen for a split-off piece is at least 60 degrees from the one that the largest piece keeps (colors.stet). That each piece is given the right one is only tested.

## What's only checked or tested

These are **checked before each save, with no proof:** a cell's size, and the edits that it names as making and ending it; that past edits never change; and that each change has one edit, which lists just the links and the separation that changed (audit.stet).

The rest is **only tested.** That includes reading the volume and the requests, the threshold, passing a request and its researcher to the right edit, writing replies, which refusal is given, how ties are broken, the order and colors of new cells, sign-in, that no token is logged or saved, the order of notices, a line's 30 s, what happens when memory is short, and that edits survive a crash.

- model.tests predicts every reply in full, apart from the colors that the server is free to choose, on random volumes of up to 10 fragments. It finds a cut by trying them all, and undoes an edit from its own copy of the links as that edit found them.
- sessions.tests holds the real main to that model, with three viewers, reconnections and restarts.
- state.tests breaks each rule on purpose, to see that the change is refused. It also tests that a long history doesn't make a cell slow to trace.
- Scenes run the real main on a simulated network, disk and clock, with the helpers in scenes.tests. They cover startup (main.tests), sign-in (researchers.tests), a line's size and time (line.tests), hanging up (talk.tests), each kind of request (requests.tests), viewers (notices.tests), edits at the same time (races.tests), and crashes and disk faults (faults.tests).

The scripts in test/ run the built server, and share the helpers in test/support/.

- largest.stet makes each kind of edit on the largest volume.
- The three speed_ scripts time splits of the largest cells: in seven shapes, in those shapes with hubs added, and in a chain with one hub.
- The four memory_ scripts fill the memory, and then try large requests, every command under six limits, previews and notices. slow/rounds.stet repeats the largest split until it's refused.
- backlog.stet times the lines of clients that are behind with their notices, half_close.stet has a client stop sending, and second_server.stet starts two servers on one folder.

These commands run the proofs, and then all the tests. The scripts need `--thorough`, since their memory limits are chosen for the optimized build.

    stet prove --thorough
    stet test --thorough --scripts

slow/rounds.stet takes minutes, so it's run by hand, as its first lines say.

## The code

The code and its tests are in src/. NOTES.md has the rules that a change has to keep.

- main.stet reads the tokens (researchers.stet), loads the volume (volume.stet) and listens.
- talk.stet handles a connection. researchers.stet signs it in, line.stet reads each line and keeps its time, and notices.stet tells it of edits, by what viewer.stet says it's viewing.
- requests.stet turns a line into its reply. It saves an edit, or refuses a request that there's no memory for, and previews.stet makes the real edit on a draft.
- protocol.stet parses requests, and replies.stet and refusal.stet word the replies. excerpt.stet writes lists, and long lines in parts.
- edits.stet and queries.stet carry out requests on the tables in state.stet. Nothing in them waits.
- state/ has their steps: loading.stet, tracing.stet, making_cells.stet, history.stet, separations.stet and links.stet. There, cutting.stet cuts a split's cells, and undoing.stet puts an edit's links back.
- region.stet turns a cell's links into a graph for pieces.stet and cut.stet, whose cuts come from flow.stet.
- ids.stet, scores.stet, colors.stet and separation.stet define the small types that the rest share.
- consistency.stet checks each change, with wholeness.stet, identity.stet and audit.stet. changes.stet finds the rows to check.
- state/validity.stet and reasons.stet have the definitions and lemmas for the proofs, and never run.
