# Pixels on a Shifting Canvas

A *nonogram* is a puzzle that hides a picture in a grid, whose cells are each filled or blank. Every
row and column has a *clue*, which gives the lengths of its runs of filled cells, in order. So the
row `# # . #` has the clue `2 1`. A solver gets only the clues, and works out the picture from them.

An artist draws such puzzles on several devices. One may flip, rotate or crop the picture while
another paints offline, and each stroke should still land where it was meant to. This command plays
a script of her steps on simulated devices, over an unreliable network with crashes. It then prints
each device's picture, its clues and any strokes outside the crop.

Paint lies on a sheet that never moves. A device translates each gesture through its own view into
cells of that sheet, and turns and crops only change the view. NOTES.md says who wins a conflict.

## Running it

This script is examples/offline.txt:

    canvas 3 4
    devices phone tablet

    phone offline
    phone paint 1,1:1,4 2,1 2,3 3,1  # the phone draws on its own
    tablet flip horizontal           # meanwhile the tablet mirrors the picture
    tablet crop 1,1:2,4              # and cuts off its last row
    phone online
    sync

Build the command, and play the script:

    stet build
    tmp/main run examples/offline.txt

The second line prints this:

    phone: 2 rows, 4 columns, 3 edits
          1 2 1 2
      4 | # # # #
    1 1 | . # . #
    Outside the crop:
      phone's edit 1 painted 3,4

    tablet: 2 rows, 4 columns, 3 edits
          1 2 1 2
      4 | # # # #
    1 1 | . # . #
    Outside the crop:
      phone's edit 1 painted 3,4

    Tick 10: the replicas agree. Packets: 30 sent, 3 lost, 1 duplicated. Crashes: 2.

A `#` is a filled cell. Each row's clue is on its left, and each column's is above it. The phone's
stroke has been mirrored with the picture, and the cell that the crop hides is kept, at row 3 and
column 4. The last line says that both devices have the same picture, and what the network did.

There are other ways to run it:

    tmp/main run examples/perahu.txt      # plays a longer script, or standard input for -
    tmp/main doodle --seed 7 --steps 100  # makes up a session for three devices
    tmp/main doodle --seed 7 --script     # prints a made-up script instead of playing it

The same seed repeats a run exactly. A `--seed` overrides a script's own, and with neither the seed
is 1. A doodle's script begins with its seed, so it plays back with no options.

The command exits with 1 for a mistake in a script, and with 2 for a bad option or a failed read or
write. Nothing is played until every line has been understood, and play stops at a step that's
refused.

## Scripts

A script has one step on each line, and `#` starts a comment. A line ends at LF, at CR LF or at a
lone CR, and at nothing else. A script may mix them, and every message counts lines in that way.

### The first lines

| Line | What it does |
|-|-|
| `seed N` | Sets the seed to any number that `--seed` takes. This line may be left out. |
| `canvas ROWS COLUMNS` | Sets the size of the blank picture. |
| `devices NAME...` | Names the devices. One may be named `seed`. |

They come in that order. A bad, second or later `seed` line is a mistake, even if `--seed` overrides
it.

### Drawing

A SPOT is `ROW,COLUMN` on that device's screen, with `1,1` at the top left, so row 0 is just above
the crop. A BLOCK is a spot, or a rectangle such as `2,1:2,5`.

| Line | What it does |
|-|-|
| `NAME paint BLOCK...`, `NAME erase BLOCK...` | Makes one stroke, which takes every cell that it names, even one that has that ink already. |
| `NAME fill SPOT`, `NAME clear SPOT` | Paints or erases the visible region there. It doesn't spread diagonally. |
| `NAME flip horizontal`, or `vertical` | Swaps left and right, or top and bottom. |
| `NAME rotate right`, or `left` or `half` | Rotates the picture. Right is clockwise. |
| `NAME crop BLOCK` | Shows just that block. It may reach past the edges, to bring hidden paint back. |
| `NAME resize ROWS COLUMNS` | Crops or grows from the top left corner, without scaling. |
| `NAME fit` | Crops to the smallest rectangle that holds every filled cell that NAME has, visible or hidden. |

- A `fill` on a spot that its device shows as filled makes no edit, and nor does a `clear` on a
  blank one. Play goes on as if the line weren't there.
- A picture shows at most 1,000,000 cells, rows times columns, in any shape. A `canvas`, `resize` or
  `crop` that asks for more is a mistake, and nothing is played. Hidden paint doesn't count.
- A `fit` is refused if its device has no filled cell, or if the rectangle would have over a million
  cells. That depends on the paint, so it's only found when play reaches the line. Erased cells and
  undone paint aren't filled.

### Undoing

A *drawing edit* is a stroke, fill, clear, turn, crop, resize or fit, and it *stands* unless it's
undone. A *turn* is a flip or a rotation.

| Line | What it does |
|-|-|
| `NAME undo AUTHOR NUMBER`, or `redo` | Undoes that drawing edit of device AUTHOR, or makes it stand again. NAME may be any device that has it. |
| `NAME undo` | Undoes NAME's own highest-numbered drawing edit that stands. |
| `NAME redo` | Of what NAME has undone since its own last drawing edit, and is still undone, redoes what it undid last. |

- An undo or a redo is an edit too, so it takes a number, works offline and is synced.
- It's refused on a crashed device, if there's nothing to pick, or if the named edit isn't on that
  device, isn't a drawing edit or is in that state already.
- A NUMBER is from 1 to a billion, and a history shows it.

### The network

| Line | What it does |
|-|-|
| `NAME offline`, `NAME online` | Cuts the device off, or reconnects it. |
| `NAME crash`, `NAME restart` | Stops the device and wipes its memory, or starts it from its disk. |
| `faults loss 20 duplicate 10 delay 4 crash 2` | Sets the faults, which begin as these. Any that's left out is turned off. |
| `wait TICKS` | Lets time pass. Packets only move during `wait` and `sync`. |
| `sync` | Waits until the running, online devices have saved the same edits. |

- `loss` and `duplicate` are percentages of packets, and `crash` is each device's chance of
  rebooting in a tick. Each is from 0 to 99.
- `delay` is the most ticks that a packet is held up.

### Printing

| Line | What it does |
|-|-|
| `show` | Prints the report, which is also printed at the end. |
| `NAME history` | Lists the device's drawing edits, lowest ranked first, with their places on its screen as it is now. |

A history looks like this:

    phone's history:
      phone's edit 1 painted 1,1:1,3 2,1
      tablet's edit 1 erased 0,2 (undone)
      tablet's edit 2 turned
      phone's edit 2 framed 1,1:2,3

## Time and memory

- A million cells on three devices take about a second and 240 MB as a square, or 2 seconds and
  400 MB as a single line.
- A doodle of a million steps takes about 3 seconds and 320 MB.
- A fit looks at each painted or erased cell once, which takes about 6 ms for a million.
- 100,000 one-cell strokes and as many undos take about half a second.
- A device's first undo indexes every cell of its standing strokes, which takes memory from then on.
  Undoing a clear of a million cells on three devices takes about 2 seconds and 560 MB in all, or
  9 seconds and 1.5 GB if there are twenty strokes of that size.
- While an indexed stroke is undone, each device keeps up to about 4 more bytes for each of its
  cells.
- The memory for a stroke's cells doesn't grow with how often it's redone, or how often it names
  them. A `paint` that names a million cells 200 times takes under 100 MB, as naming them once does.
- A very long `delay` takes much memory, since every packet is kept until it arrives.

## What's proved

`stet prove` checks the statements below for every input.

Here "later" and "oldest" go by the ranking in NOTES.md. For edits that were made on devices that
were apart, that may not be the order in which they were made. An edit *holds* a cell, the
orientation or the frame if it's the latest standing edit that sets it.

The rules on drawing and undoing are proved of a device that has been handed the step. That the
simulator hands it over, whether the device is online or offline, is only tested. So are reading the
script and turning a report into text. The proofs don't rule out a panic, an endless loop or running
out of memory.

Drawing:

- A stroke takes exactly the cells that were under it on its author's screen. While it stands, it
  marks those and no others on any device, unless a later stroke holds them.
- A stroke, a fill or a clear keeps each of its cells once, however its blocks repeat or overlap.
- Flips and rotations move each cell on the screen as they would on paper.
- A fill or a clear takes exactly the joined region of blank or filled cells that its author could
  see. One that changes nothing on that screen leaves every device, the network and the random
  choices to come exactly as they were.
- A crop frames exactly the cells under its block. A resize gives the screen that size, and moves no
  cell on it. Within the size limit, either is refused just if it would leave the sheet.
- Once a fit is made, its device's screen shows every filled cell that the device has, and its first
  and last rows and columns each have one. A fit is refused just if no cell is filled, or if no
  frame within the size limit could hold them all.
- Crops, resizes, fits and turns change no paint, and a fit doesn't turn the picture.
- An edit takes effect at once on the device that made it, whatever that device has received.

Undoing:

- An undo or a redo picks the edit that the script reference says. It's refused just if there's no
  such edit, or if that edit is undone already, for an undo, or stands already, for a redo. A
  refusal changes nothing.
- An undo changes only what the undone edit held. Redoing that edit straight afterwards is never
  refused, and puts back all paint, hidden or not, the orientation and the frame.
- Of the undos and redos of one edit, the latest decides.

What's shown:

- Each cell, the orientation and the frame is as the latest standing edit that sets it says, or else
  as the canvas began, in whatever order the edits, undos and redos arrived.
- The grid is exactly what's inside the crop, and each clue has the lengths of its line's runs.
- No device shows more than a million cells, whatever it has received.
- The list of hidden strokes has every stroke that holds a cell outside the crop, oldest first, with
  blocks that cover exactly those cells.
- A history has each drawing edit once, oldest first. A stroke's blocks cover exactly its cells, and
  a frame's block goes from its top left to its bottom right.
- The replicas are found to agree just if all devices have the same paint, hidden or not, the same
  orientation and the same frame, with each held by the same edit.

Saving and syncing:

- A device saves each edit as it makes it. By the end of each step, it has also saved every edit
  that it has received.
- Nothing is removed from a device's simulated disk. Each crash that's counted is one reboot, which
  restores exactly what's on that disk.
- Whatever the faults, every edit on a device or in a packet is also on its author's disk,
  unchanged.
- A device asks each of the others for edits in turn. Once it takes an answer, it has every edit
  that the other had when it answered, unchanged, even if the answer came late or after a crash.
- Devices that began with the same canvas and have saved the same edits, in any order, have the same
  paint, orientation and crop.
- When a `sync` ends, each running, online device has saved every edit that any of them has, and
  their pictures agree. A `sync` or a `wait` doesn't change which devices are running or online.

## What's only tested

`stet test --scripts` tries these on examples and on generated input, but they aren't proved.

The simulation:

- Packets get through, so a `sync` does end, despite loss, duplicates, reordering and crashes.
- When neither device had seen the other's edit, the one that wins is the one that NOTES.md says.
- The simulator gives each step and packet to the right device, and gives each device every tick.
  It has the faults that were set, and it crashes a device between receiving edits and saving them.
- A running device can draw, undo and redo, online or offline, and a crashed one can't.
- The canvas begins blank at the size that was asked for, and looking up a cell gives its ink.

Reading:

- Scripts and options are read as this page says, and each refusal has the right words.
- A line is refused for its size just if it asks for over a million cells.
- A script plays the same, with the same line numbers, whichever endings its lines have.
- A saved doodle prints what the doodle prints.

Printing:

- The grid, the clues and the last line are printed correctly.
- Each hidden stroke is listed once, with its author, its number, and its blocks joined and in
  reading order. A stroke with no hidden cells isn't listed.
- A history lists the right device's disk. Its lines are written in the same way, and it marks the
  edits that are undone.

Costs:

- A step doesn't get much slower with the edits and paint that came before it. A report, a history
  and a fit do, and an undo first indexes the edits that have come since the last one.
- The index for undos has no more entries than the edits have cells, turns and frames, however often
  they're redone. The figures for memory are measured by hand.

Indexes, arithmetic and `require` lines that the compiler can't prove safe are checked at run time.

## Where the checks are

- Claims stand at the top of the functions and types that they're about. Those that span several
  steps of a replica or a node are in src/laws/.
- src/scenes/ runs the whole command, with a file for each subject and its helpers in
  src/main.tests. Each other module's tests are beside it.
- src/model.tests plays lines of a script on three devices and on three sheets of paper. After every
  step it compares the whole printed report, apart from the counts in its last line, and one
  device's history.
- The scripts in test/ run the built command, mostly on the largest inputs.
