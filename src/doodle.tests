test "after any doodle, every device has every edit and the same picture" {
  seed = each(0..60)
  parsed = script.parse(make_script(seed, 150))
  var studio = Studio(parsed.names, parsed.canvas, seed), edit_count = 0
  for step in parsed.steps {
    :act(action) = step.command else panic("a doodle has no `show`")
    if action is :on(_, :perform(_)) { edit_count += 1 }
    studio.run(action)
  }

  for device in studio.devices {
    expect device.node.disk().size == edit_count
    expect device.node.replica.picture == studio.devices[0].node.replica.picture
  }
}
