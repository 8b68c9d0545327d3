// stress-frames PLAN
//
// Follows a demolition plan, and prints each step until one would be unsafe.
import cli
import io
import system
import ./plan { Plan }
import ./report
import ./stage { Halt, Handover, Stage }

// Removes a frame's members in a planned order, and shows how close the rest are to capacity.
data Options {
  plan: cli.File,  // the frame, its loads and the order of removal, as JSON
}

Options is cli.Cli { plan as "PLAN" }

table Exit    | code: u8 {
  halted      | 1
  bad_input   | 2
  lost_output | 3
}

fn show(stage: Stage, handover: Handover?) { io.write_stdout(report.step_text(stage, handover)) }

fn show_steps(planned: Plan) {
  var stage = Stage.intact(planned)
  show(stage, none)
  while not stage.is_last() {
    handover = stage.advance()
    show(stage, handover)
  }
}

// Returns the step that couldn't be taken, if there is one.
fn demolish(planned: Plan) -> Halt? {
  io.write_stdout(report.heading(planned))
  show_steps(planned) catch Halt(halt) {
    io.write_stdout(report.halt_text(planned, halt))
    return halt
  }

  io.write_stdout(report.finished)
  none
}

fn stop(exit: Exit, message: Str) -> u8 {
  io.report(exit.code, "stress-frames: {system.unquoted_line(message)}")
}

fn main() -> u8 {
  options = cli.read<Options>("stress-frames") catch e { return cli.report(e) }
  source = io.read(options.plan.path()) catch e { return stop(:bad_input, "{e}") }
  planned = plan.parse(source) catch e { return stop(:bad_input, e.message) }
  outcome = demolish(planned) catch e { return stop(:lost_output, "the output is incomplete: {e}") }
  if outcome is some(halt) { stop(:halted, report.halt_summary(planned, halt)) } else { 0 }
}
