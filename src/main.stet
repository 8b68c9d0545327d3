// stress-frames PLAN FOLDER
//
// Follows a demolition plan, and draws and prints each step until one would be unsafe.
import cli
import io
import system
import ./gallery { Gallery }
import ./plan { Plan }
import ./refusal { Refusal }
import ./report
import ./stage { Halt, Handover, Stage }

// The only way to save anything is to draw a Stage, which is never an unsafe one.
claim never uses files except [files.read, Gallery.open, Gallery.save]

// Removes a frame's members in a planned order, and shows how close the rest are to capacity.
data Options {
  plan: cli.File,    // the frame, its loads and the order of removal, as JSON
  folder: cli.File,  // where to save step-000.svg and so on, in place of any earlier ones
}

Options is cli.Cli { plan as "PLAN", folder as "FOLDER" }

table Exit    | code: u8 {
  halted      | 1
  bad_input   | 2
  lost_output | 3
}

fn show(stage: Stage, handovers: [Handover], pictures: Gallery) {
  claim before Gallery.save(_, drawn) { identical(drawn, stage) }
  claim before io.write_stdout(text) { text == report.step_text(stage, handovers).bytes }
  claim if succeeds { Gallery.save returned _ and io.write_stdout returned _ }

  pictures.save(stage)
  io.write_stdout(report.step_text(stage, handovers))
}

// Returns the frame as the last step leaves it.
fn show_steps(planned: Plan, pictures: Gallery) -> Stage {
  // The plan's steps are shown in order, once each, and each with its own handovers.
  claim before show(stage, handovers, _) {
    identical(stage.plan, planned)
      and stage.step == show.calls.size
      and if stage.step == 0 {
        handovers.is_empty()
      } else {
        handovers.map(made => made.removed) == planned.order[stage.step - 1].removed()
          and last Stage.advance returned latest
          and identical(latest, handovers)
      }
  }

  claim if succeeds { show.calls.size == planned.order.size + 1 }
  claim if succeeds { identical(result.plan, planned) and result.is_last() }

  // A run halts only when one of its steps is refused, and for that step's own reason.
  claim if fails Halt(halt) {
    (any Stage.intact failed refusal { identical(refusal, halt) })
      or any Stage.advance failed refusal { identical(refusal, halt) }
  }

  var stage = Stage.intact(planned)
  show(stage, [], pictures)
  while not stage.is_last() {
    handovers = stage.advance()
    show(stage, handovers, pictures)
  }

  stage
}

// Returns the step that couldn't be taken, if there is one.
fn demolish(planned: Plan, folder: Path) -> Halt? {
  claim before show_steps(shown, _) { identical(shown, planned) }
  claim if succeeds { (result is none) == (show_steps returned _) }

  // The halt that it returns is the one that stopped the steps, and is the one that it printed.
  claim if succeeds and result is some(halt) {
    (any show_steps failed Halt(refusal) { identical(refusal, halt) })
      and any io.write_stdout(text) returned _ { text == report.halt_text(planned, halt).bytes }
  }

  pictures = Gallery.open(folder, planned)
  io.write_stdout(report.heading(planned))
  final = show_steps(planned, pictures) catch Halt(halt) {
    io.write_stdout(report.halt_text(planned, halt))
    return halt
  }

  io.write_stdout(report.finished(final))
  none
}

fn stop(exit: Exit, message: Str) -> u8 {
  io.report(exit.code, "stress-frames: {system.unquoted_line(message)}")
}

type Reading = accepted(Plan) | refused(Refusal)

fn main() -> u8 {
  // The plan that is followed is the one that was read, and only one that's finished exits with 0.
  claim before demolish(planned, _) {
    any plan.parse(source) returned parsed {
      identical(parsed, planned) and any io.read(_, _) returned contents { contents == source }
    }
  }

  claim if cli.read returned _ { (result == 0) == (demolish returned none) }

  options = cli.read<Options>("stress-frames") catch e { return cli.report(e) }
  source = io.read(options.plan.path()) catch e { return stop(:bad_input, "{e}") }
  reading = Reading.accepted(plan.parse(source)) catch refusal { :refused(refusal) }
  if reading is :refused(:invalid(message)) { return stop(:bad_input, message) }

  folder = options.folder.path()
  is_in_the_way = gallery.would_remove(folder, options.plan.path()) catch e {
    if reading is :accepted(_) { return stop(:lost_output, "{e}") }
    false  // A folder that can't be read doesn't hide a bad plan.
  }

  if is_in_the_way {
    return stop(:bad_input, "the plan would be replaced by a picture")
  }

  // Only a loose joint is left to report, since every other refusal comes before it.
  planned = match take reading {
    :accepted(parsed) => parsed
    :refused(refusal) => return stop(:bad_input, refusal.message())
  }

  outcome = demolish(planned, folder) catch e {
    return stop(:lost_output, "the output is incomplete: {e}")
  }

  if outcome is some(halt) { stop(:halted, report.halt_summary(planned, halt)) } else { 0 }
}
