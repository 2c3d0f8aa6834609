// Runs a script on a simulated studio.
import ./gestures { GestureRefusal }
import ./report
import ./revisions { RevisionRefusal }
import ./script { ScriptError }
import ./studio { DeviceRefusal, Studio }

// Prints each `history`, a report for each `show`, and a report at the end. It stops at a step that
// can't be done. A seed that's given overrides the script's own.
pub fn play<E>(source: [u8], seed: Int?, print: fn(Str) fails E) {
  parsed = script.parse(source)
  var studio = Studio(parsed.names, parsed.canvas, seed else parsed.seed)
  for step in parsed.steps {
    match step.command {
      :show => print(report.of_studio(studio) + "\n")
      :history(id) => print(report.of_history(studio, id) + "\n")
      :act(action) => studio.run(action) catch e {
        message: Text = match e {
          DeviceRefusal(refusal) => refusal.message
          GestureRefusal(refusal) => refusal.message
          RevisionRefusal(refusal) => refusal.message()
        }

        fail ScriptError { line_number: step.line_number, message }
      }
    }
  }

  print(report.of_studio(studio))
}
