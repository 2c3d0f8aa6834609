# Notes

## Open questions
None.

## Rules that must always hold
1. My stroke stays on the same part of the picture, however any device flips or rotates it.
2. My fill affects only the cells that I saw it cover.
3. Cropping never destroys paint. What it hides is listed, and comes back when the frame grows.
4. The clues match the visible grid exactly.
5. Devices that have the same edits show the same picture, in whatever order those arrived.
6. No edit of mine is lost to a crash or a bad network, and each reaches every connected device.
7. A fill or a clear that changes nothing on my screen changes nothing on any device, then or later.
   Every report is as it would be without that line.
8. No device ever shows more than a million cells, whatever it receives from the others.
9. Every device shows exactly what its standing edits make, in whatever order the edits, undos and
   redos arrived. An undo never takes away what another standing edit holds.
10. An undo followed at once by its redo leaves my picture exactly as it was, hidden paint included.
11. Once a fit is made, my screen shows every filled cell that my device has, and its first and last
    rows and columns each have one.
12. A fit changes no paint, and doesn't turn the picture.
13. A saved doodle, played with no options, prints exactly what that doodle prints.
14. A script plays the same, and its messages give the same line numbers, whichever of the three
    endings its lines have.
15. The memory for a stroke's cells doesn't grow with how often it names them, or how often it's
    redone.

## Other rules
- Competing edits are ranked, and the time of day has no part in that. An edit beats all that its
  device had seen. Otherwise the one with the longer chain of edits behind it wins, and on a tie,
  the one from the device that's named later.
- Undos and redos are ranked in the same way, and of those for one edit the highest decides. They
  don't add up, so one redo answers the undos of two devices, if it outranks both.
- An undone edit holds nothing. Each cell, the orientation and the frame goes to the highest ranked
  standing edit that sets it, or else back to how the canvas began.
- A drawing edit keeps its rank, its number, and the cells, orientation or frame that it was made
  with. So undoing an outline doesn't spread its fill, undoing a turn shows nothing while a later
  turn stands, and a redo doesn't cover later work.
- A device's own drawing edit ends what its plain `redo` can pick, even if that edit is then undone.
  Another device's doesn't, and nor does a fill or a clear that makes no edit.
- An edit is "still undone" for a plain `redo` if the device undid it since its own last drawing
  edit, and it's undone now. That holds even if it was redone, and another device undid it again.
- Competing turns don't add up. One device's orientation wins, even if one flipped and the other
  rotated.
- Of two competing frames, from crops, resizes or fits, one wins whole. A turn and a crop never
  compete, so both take effect.
- A fit is a crop to the smallest rectangle that holds every filled cell that its device has,
  visible or hidden. Erased cells and undone paint don't count. With no filled cell it's refused.
- A fit whose rectangle has over a million cells is refused, with exit 1 and no edit.
- A fit makes an edit even if the frame is that already. It keeps the frame that it was made with,
  whatever paint arrives or is undone later.
- There are no colors. A cell is filled or blank.
- Painting, erasing or filling outside the visible grid is refused, and no part of it is done.
- A fill or a clear that would change nothing is still refused there, or on a crashed device.
- A hidden stroke is listed with only the cells that no later standing stroke has taken, and not at
  all if it's undone. Erasures are listed too. Its number counts all of its device's edits,
  including turns, crops, undos and redos. Cells that are side by side in a row are joined into a
  block, and no block spans two rows.
- A history lists a cell once for each stroke, even if the stroke named it twice.
- A crash can lose edits that a device had only just received, and it fetches them again. A disk
  holds the edits and the picture that they make. A save is never torn or lost. A crashed device's
  report shows what its disk holds.
- Packets that are on their way still arrive after their sender has left. One that reaches an
  offline or crashed device is dropped, and isn't counted as lost.
- "The replicas agree" covers hidden paint too, and which edit holds each cell, the orientation and
  the frame. It compares all devices, even those that are offline or crashed. An undone edit holds
  nothing, so a device that has one can agree with a device that never got it.
- Restarting a device doesn't put it online, and putting it online doesn't restart it. One that's
  both crashed and offline is shown as crashed.
- The sheet reaches a billion cells each way, only so that coordinates can't overflow.
- If a `faults` line names a fault twice, the last number counts.
