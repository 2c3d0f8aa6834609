# Notes

## Open questions
- **Two devices turn the picture while apart. Do the turns add up?** Here they don't: one device's
  orientation wins. An artist who rotates both devices to the right most likely wants one quarter
  turn, and this way she always gets an orientation that she has seen.
- **Two devices crop or resize while apart. Are the frames combined?** Here one frame wins whole,
  since two frames may not overlap at all. A turn and a crop never compete, so both take effect.
- **Which of two competing edits wins?** The devices' clocks aren't trusted. An edit beats all that
  its device had seen. Otherwise the one with the longer chain of edits behind it wins, and on a
  tie, the one from the device that's named later. That may not be the one that was made last.
- **Are there colors?** The spec's clues only give lengths, so a cell is filled or blank.

## Rules that must always hold
1. My stroke stays on the same part of the picture, however any device flips or rotates it.
2. My fill affects only the cells that I saw it cover.
3. Cropping never destroys paint. What it hides is listed, and comes back when the frame grows.
4. The clues match the visible grid exactly.
5. Devices that have the same edits show the same picture, in whatever order those arrived.
6. No edit of mine is lost to a crash or a bad network, and each reaches every connected device.
