# Reviews

## 2027-01-08, at d195eab

No bug found.

### What was tried
- 5,000 random scripts against a model written apart from the program. They had one to five devices,
  every gesture, fits, plain and named undos and redos, crashes, and syncs of some of the devices
  under heavy faults. Every report, history, exit code and refused line matched. The counts of
  ticks, packets and crashes weren't compared.
- 201 doodles. Each ended in agreement, and printed the same when its script was piped back in.
- Odd text: a byte-order mark, CR LF, bad UTF-8, control characters, devices named `fit`, `undo` or
  `history`, half-written blocks and huge numbers. Also a folder, a missing file and a full disk.
- Edges: paint at opposite corners of the sheet, and fits of just a million cells and just over.
- Size: a line of 500,000 spots, a column of a million cells, 1,000 devices, 100,000 undos and redos,
  and 99% loss, duplicates and crashes. The slowest took 21 seconds, to undo and redo a fill of a
  million cells twenty times on three devices.

### For the owner to decide
README.md or NOTES.md names each of these, so none is a bug, but each could hurt. The scripts begin
with `canvas 1 3` and `devices phone tablet`, and `;` stands for a new line.

1. **Offline paint can lose to an erasure that was made long before it, with no warning.**
   `tablet offline; phone flip vertical; phone erase 1,1:1,3; wait 1000; tablet paint 1,2;
   tablet online; sync` ends blank on both devices. The phone had made more edits, so its erasure
   wins, even of a cell that was blank. The report doesn't mention the lost stroke, and the history
   lists it as standing. Should a report list strokes that lost to an edit made apart from them?
   An undo can lose to an earlier redo in the same way.
2. **Undoing a turn does nothing while a later turn stands.** After `phone paint 1,1; phone flip
   horizontal; phone rotate right; phone undo phone 2`, the history marks the flip `(undone)`, but
   the picture is still mirrored: the cell is at 3,1, where the rotation alone would put it at 1,1.
   An artist who trusts the history could publish a mirrored puzzle.
3. **Of two turns made apart, one is dropped with no warning.** `phone paint 1,1; sync; phone flip
   horizontal; tablet rotate right; sync` ends rotated and not flipped.
4. **A fit that's too large doesn't say what's in the way.** `phone paint 1,1; phone crop 1000,1001;
   phone paint 1,1; phone fit` stops with "can't fit: a picture may show at most a million cells".
   A `show` before it lists the far stroke. This is the open question in NOTES.md.
5. **A long delay has no limit on its memory.** On a canvas of 100 by 100 with three devices,
   `faults delay 100000`, 10,000 one-cell strokes and `wait 100000` took 2.2 GB.

### What's called proved
README.md said that the proofs begin at a parsed step, and that a running device refuses a fit, an
undo or a redo only for the reasons given. The claims say so of a device's own rules, but not of the
simulator that hands it the step. In a scratch copy whose simulator dropped an offline device's
strokes, and refused its fits, undos and redos, all 198 claims were still proved. The tests failed.
README.md now calls that part only tested.
