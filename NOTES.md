# Notes

## Rules that must always hold
1. My stroke stays on the same part of the picture, however any device flips or rotates it.
2. My fill affects only the cells that I saw it cover.
3. A fill or a clear that changes nothing on my screen changes nothing on any device, then or later.
   Every report is as it would be without that line.
4. A crop, a resize or a fit changes no paint, and doesn't turn the picture. What it hides is
   listed, and comes back when the frame grows.
5. Once a fit is made, my screen shows every filled cell that my device has, and its first and last
   rows and columns each have one.
6. The clues match the visible grid exactly.
7. No device ever shows more than a million cells, whatever it receives from the others.
8. Every device shows exactly what its standing edits make, in whatever order the edits, undos and
   redos arrived. So devices that have the same edits show the same picture, and an undo never takes
   away what another standing edit holds.
9. An undo followed at once by its redo leaves my picture exactly as it was, hidden paint included.
10. No edit of mine is lost to a crash or a bad network, and each reaches every connected device.
11. A saved doodle, played with no options, prints exactly what that doodle prints.
12. A script plays the same, and its messages give the same line numbers, whichever of the three
    endings its lines have.
13. The memory for a stroke's cells doesn't grow with how often it names them, or how often it's
    redone.

## Other rules

### Which edit wins
- Competing edits are ranked, and the time of day has no part in that. An edit beats all that its
  device had seen. Otherwise the one with the longer chain of edits behind it wins, and on a tie,
  the one from the device that's named later.
- Undos and redos are ranked in the same way. They don't add up, so one redo answers the undos of
  two devices, if it outranks both.
- Competing turns don't add up, even if one flipped and the other rotated, and nor do competing
  frames. One wins whole. A turn and a frame never compete, so both take effect.
- A drawing edit keeps its rank, its number, and the cells, orientation or frame that it was made
  with. So undoing an outline doesn't spread its fill, undoing a turn shows nothing while a later
  turn stands, a redo doesn't cover later work, and later paint or undos don't move a fit.

### Steps
- A stroke, a fill or a clear that names a spot outside the visible grid is refused whole, whatever
  ink is there.
- A fit makes an edit even if the frame is that already.
- For a plain `redo`, a device's last drawing edit counts even if it's undone. An edit is "still
  undone" even if it was redone, and another device undid it again.
- The sheet reaches a billion cells each way, only so that coordinates can't overflow.
- If a `faults` line names a fault twice, the last number counts.

### Reports
- Hidden erasures are listed as hidden paint is. An edit's number counts all of its device's edits,
  including turns, crops, undos and redos.
- In a listing or a history, cells that are side by side in a row are joined into a block. No block
  of a stroke spans two rows, and none repeats a cell.
- "The replicas agree" compares even the devices that are offline or crashed. A device that has an
  undone edit can agree with one that never got it.

### Crashes and outages
- A crash can lose edits that a device had only just received, and it fetches them again. A disk
  holds the edits and the picture that they make. A save is never torn or lost. A crashed device's
  report shows what its disk holds.
- A crashed device refuses every gesture, even a fill or a clear that would change nothing.
- Restarting a device doesn't put it online, and putting it online doesn't restart it. One that's
  both crashed and offline is shown as crashed.
- Packets that are on their way still arrive after their sender has left. One that reaches an
  offline or crashed device is dropped, and isn't counted as lost.
