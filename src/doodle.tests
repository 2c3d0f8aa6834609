import ./puzzle { Puzzle }
import ./studio { Action }

// Every gesture makes an edit, but for a fill or a clear on a spot that shows its ink.
fn makes_an_edit(action: Action, studio: Studio) -> Bool {
  :on(id, :perform(gesture)) = action else return false
  :flood(ink, spot) = gesture else return true
  Puzzle.of(studio.devices[id].node.replica.picture).grid[spot.row - 1][spot.column - 1] != ink
}

test "after any doodle, every device has every edit and the same picture" {
  seed = each(0..60)
  parsed = script.parse(make_script(seed, 150))
  var studio = Studio(parsed.names, parsed.canvas, seed), edit_count = 0
  for step in parsed.steps {
    :act(action) = step.command else panic("a doodle has no `show`")
    if makes_an_edit(action, studio) { edit_count += 1 }
    studio.run(action)
  }

  for device in studio.devices {
    expect device.node.disk().size == edit_count
    expect device.node.replica.picture == studio.devices[0].node.replica.picture
  }
}
