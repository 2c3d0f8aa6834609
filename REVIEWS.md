# Reviews

## 2027-01-08, at d195eab

No bug found.

### What was tried
- 5,000 random scripts against a model written apart from the program. They had one to five devices,
  every gesture, fits, plain and named undos and redos, crashes, and syncs of some of the devices
  under heavy faults. Every report, history, exit code and refused line matched. The counts of
  ticks, packets and crashes weren't compared.
- 201 doodles. Each ended in agreement, and printed the same when its script was piped back in.
- Odd text: a byte-order mark, CR LF, bad UTF-8, control characters, devices named `fit`, `undo` or
  `history`, half-written blocks and huge numbers. Also a folder, a missing file and a full disk.
- Edges: paint at opposite corners of the sheet, and fits of just a million cells and just over.
- Size: a line of 500,000 spots, a column of a million cells, 1,000 devices, 100,000 undos and redos,
  and 99% loss, duplicates and crashes. The slowest took 21 seconds, to undo and redo a fill of a
  million cells twenty times on three devices.

### For the owner to decide
README.md or NOTES.md names each of these, so none is a bug, but each could hurt. The scripts begin
with `canvas 1 3` and `devices phone tablet`, and `;` stands for a new line.

1. **Offline paint can lose to an erasure that was made long before it, with no warning.**
   `tablet offline; phone flip vertical; phone erase 1,1:1,3; wait 1000; tablet paint 1,2;
   tablet online; sync` ends blank on both devices. The phone had made more edits, so its erasure
   wins, even of a cell that was blank. The report doesn't mention the lost stroke, and the history
   lists it as standing. Should a report list strokes that lost to an edit made apart from them?
   An undo can lose to an earlier redo in the same way.
2. **Undoing a turn does nothing while a later turn stands.** After `phone paint 1,1; phone flip
   horizontal; phone rotate right; phone undo phone 2`, the history marks the flip `(undone)`, but
   the picture is still mirrored: the cell is at 3,1, where the rotation alone would put it at 1,1.
   An artist who trusts the history could publish a mirrored puzzle.
3. **Of two turns made apart, one is dropped with no warning.** `phone paint 1,1; sync; phone flip
   horizontal; tablet rotate right; sync` ends rotated and not flipped.
4. **A fit that's too large doesn't say what's in the way.** `phone paint 1,1; phone crop 1000,1001;
   phone paint 1,1; phone fit` stops with "can't fit: a picture may show at most a million cells".
   A `show` before it lists the far stroke. This is the open question in NOTES.md.
5. **A long delay has no limit on its memory.** On a canvas of 100 by 100 with three devices,
   `faults delay 100000`, 10,000 one-cell strokes and `wait 100000` took 2.2 GB.

### What's called proved
README.md said that the proofs begin at a parsed step, and that a running device refuses a fit, an
undo or a redo only for the reasons given. The claims say so of a device's own rules, but not of the
simulator that hands it the step. In a scratch copy whose simulator dropped an offline device's
strokes, and refused its fits, undos and redos, all 198 claims were still proved. The tests failed.
README.md now calls that part only tested.

## 2027-01-08, at ffd1453

No bug found. This review looked where the one above didn't: at devices that are partway through
syncing, at the network's counts, and at where a script comes from.

### What was tried
- 3,000 random scripts with no faults, against a new model that also moves the packets. They had two
  to seven devices, grids of up to 18 by 18, and waits of a tick or two, so that devices drew, undid
  and crashed with only some of each other's edits. All output matched, the counts included.
- 3,000 scripts whose faults changed during play, with packets still on their way. At each `show`,
  every device's grid, clues and hidden strokes were what its own history gives. No history ever
  lost or reordered an edit, and after the last `sync` every device had them all.
- The counts of lost and duplicated packets and of crashes, over 100,000 ticks at 1%, 50% and 99%.
  Each was close to its rate.
- A script through a link, a loop of links, a slow named pipe and a file name that isn't UTF-8. Also
  one cut short at each byte, given twice or in UTF-16, a report piped back in, closed input and
  output, and the edges of `--seed` and `--steps`.
- Shapes of a million cells: checkerboards, shown and hidden, a winding fill, and a million hidden
  one-cell strokes. Also 1,000 devices that each draw, and a sync at the longest delay. Each took
  under 6 seconds. README.md's figures for a square, a line and a long doodle held.

### For the owner to decide
None of these is a bug: the first three follow the written rules, and the rest need input that an
artist is unlikely to have. The scripts begin with `canvas 1 3` and `devices phone tablet` unless
they say otherwise, and `;` stands for a new line.

1. **An undo after a fill that did nothing takes back the stroke before it.** `phone paint 1,1;
   phone fill 1,1; phone undo` ends blank. The fill made no edit and printed nothing (rule 7), so an
   artist who means to undo that tap loses her stroke, until she redoes it. A plain undo also skips
   back, without a word, if another device has already undone her last edit.
2. **Undoing an erasure may bring nothing back.** `phone paint 1,1; sync; tablet erase 1,1; phone
   erase 1,1; sync; phone undo` leaves the cell blank, since the tablet's erasure stands (rule 9).
   Only a history shows why.
3. **A saved doodle plays differently without its seed, with no warning.** `doodle --seed 2 --script`
   piped into `run -` exits with 0, but its devices' reports aren't those of `doodle --seed 2`. Of
   200 seeds, 59 differed in that way and 25 stopped at a refused line. Only a comment at the top of
   the script gives the seed. Should a script be able to set its own?
4. **A comment hides a step that follows a lone carriage return.** `phone paint 1,1 # left`, a CR
   with no LF, and then `phone paint 1,3` paints one cell and exits with 0. It takes a file of mixed
   line endings, since one with only CRs is refused.
5. **Each redo of a covered stroke takes more memory, and slows a later undo.** On a canvas of 20 by
   20 with devices `a b c`, play `a fill 1,1; a clear 1,1`, then `a undo a 1; a redo a 1` 100,000
   times, and `sync`. That took 1.3 GB, where the same for edit 2 took 150 MB. With `a undo; a undo`
   before the `sync`, it took 17 seconds and not 6. On a million cells, twenty such pairs and an
   undo took 1.2 GB, against 555 MB for edit 2. README.md names neither cost.
6. **Two more costs have no limit.** A `paint` that names the same million cells 200 times took
   3.1 GB. With 50 devices, of which 48 were offline, and `faults loss 99 crash 99`, a `sync` of one
   stroke took 70 million ticks and 105 seconds.
