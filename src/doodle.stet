// Makes up a script of drawing, turning, cropping, outages and crashes.
import random
import ./geometry { Frame, Spot, View }
import ./script
import ./studio { Device, Studio }

const names: List<Text> = ["phone", "tablet", "laptop"]
const side = 10

const turns: List<Text> = [
  "flip horizontal", "flip vertical", "rotate right", "rotate left", "rotate half",
]

// A gesture has to fit what its device shows at the time, which depends on the network. So each
// step is played as it's chosen, and the script gives the seed that it was played with.
pub fn make_script(seed: Int, step_count: Size) -> Text {
  var studio = Studio(names, Frame.of_size(side, side), seed), rng = random.stream(seed, 1)
  var text = "seed {seed}\ncanvas {side} {side}\ndevices {names.join(" ")}\n"
  for _ in 0..step_count {
    line = pick_step(studio.devices[rng.below(names.size)], edit rng)
    studio.run(script.parse_action(line.words().list(), names)) catch _ {
      panic("a step that was chosen to suit its device was refused")
    }

    text.add("{line}\n")
  }

  for device in studio.devices {
    if not device.is_running { text.add("{device.name} restart\n") }
    if not device.is_online { text.add("{device.name} online\n") }
  }

  text + "sync\n"
}

fn pick_step(device: Device, edit rng: random.Rng) -> Text {
  if not device.is_running { return "{device.name} restart" }
  match rng.below(16) {
    0 => "{device.name} crash"
    1..=2 => "{device.name} {if device.is_online { "offline" } else { "online" }}"
    3..=5 => "wait {rng.between(1, 12)}"
    else => "{device.name} {pick_gesture(device.node.replica.picture.view, edit rng)}"
  }
}

// Fills are rare, since on a sparse picture one covers nearly everything.
fn pick_gesture(view: View, edit rng: random.Rng) -> Text {
  match rng.below(40) {
    0 => "fill {pick_spot(view, edit rng)}"
    1 => "clear {pick_spot(view, edit rng)}"
    2..=3 => "resize {rng.between(side - 2, side + 2)} {rng.between(side - 2, side + 2)}"
    4..=6 => "crop {rng.between(0, 3)},{rng.between(0, 3)}:{view.rows()},{view.columns()}"
    7..=13 => turns[rng.below(turns.size)]
    14..=22 => "erase {pick_line(view, edit rng)}"
    else => "paint {pick_line(view, edit rng)}"
  }
}

fn pick_spot(view: View, edit rng: random.Rng) -> Spot {
  Spot { row: rng.between(1, view.rows()), column: rng.between(1, view.columns()) }
}

fn pick_line(view: View, edit rng: random.Rng) -> Text {
  (from, toward) = (pick_spot(view, edit rng), pick_spot(view, edit rng))
  to = if rng.chance(0.5) {
    Spot { ..from, row: toward.row }
  } else {
    Spot { ..from, column: toward.column }
  }

  "{from}:{to}"
}
