// bandplan FILE
//
// Edits the band plan in FILE, on the whole terminal.
import cli
import io
import screen_io { ScreenIo }
import system
import terminal
import extra/term_ui as ui
import ./app { App }
import ./editor { Editor }
import ./plan_file
import ./reading
import ./view

// The claims on `show`, `write` and `save` say when the file is written, and with what. These say
// that there's no way round them.
claim never uses files except [files.read, plan_file.PlanFile.save]
claim never uses plan_file.PlanFile.save except [App.write]
claim never uses App.write except [view.show]
claim never uses Editor.mark_saved except [App.write]

// Edits the band plan in FILE.
data Options { file: cli.File }

Options is cli.Cli { file as "FILE" }

// How long the program has to finish after a signal such as SIGTERM.
const time_to_stop = 5s

// Takes over the terminal, runs the view until it ends, and then puts the terminal back.
fn run_on_screen(edit app: App) -> ui.Ending {
  (ending, received) = terminal.full_screen(time_to_stop, screen => with ScreenIo = screen.io() {
    ui.run(edit app, (edit draft, edit provider) => with ui.View = edit provider {
      view.show(edit draft)
    })
  })

  // If a signal stopped the program, it exits by that signal once main has returned.
  if received is some(signal) { Signals.exit_with_signal(signal) }
  ending
}

fn main() -> u8 {
  options = cli.read<Options>("bandplan") catch e { return cli.report(e) }
  (file, plan) = plan_file.open(options.file.path()) catch e {
    return io.report(1, match e {
      io.Error(error) => "bandplan: {error}"
      reading.BadLine(bad) =>
        "bandplan: line {bad.number}: {system.unquoted_line(bad.problem.message)}"
    })
  }

  if plan.blocks.size() == 0 {
    return io.report(1, "bandplan: the file has no blocks to edit")
  }

  var app = App { editor: Editor.new(plan), file }
  ending = run_on_screen(edit app) catch e {
    return io.report(1, "bandplan: can't use the terminal: {e}")
  }

  match ending {
    :quit => 0
    :interrupted => 130  // as a shell reports Ctrl-C
  }
}
