// fair-arena FILE [--width N] [--height N]
//
// Paints a multiplayer map, and shows which team reaches each part of it first.
import cli
import io
import screen_io { ScreenIo }
import sockets
import system
import tasks
import terminal
import extra/term_ui as ui
import ./app { App }
import ./arena { Arena }
import ./document { Document, Reading, save_rescue_copy }
import ./grid { Side }
import ./map_file
import ./saving { Saving, open_editor }
import ./view

// Paints the multiplayer map in FILE, or a new one, and shows how fair it is.
// A new map may have 1,048,576 cells at most, which is 1024 by 1024.
data Options {
  file: cli.File,
  width: Side?,   // columns in a new map (default: 24)
  height: Side?,  // rows in a new map (default: 19)
}

Options is cli.Cli { file as "FILE" }

// This is what fits on a terminal of 80 by 24.
const default_width = 24
const default_height = 19

// A mistyped size would otherwise take all of the machine's memory.
const max_new_cells = 1024 * 1024

data TooLarge {}

fn Options.blank_map(self) -> Arena {
  (width, height) = (@width else default_width, @height else default_height)
  if width * height > max_new_cells { fail TooLarge {} }
  Arena.new(width, height)
}

// How long the program has to finish after a signal such as SIGTERM. One edit or save can take any
// time at all, and running out would lose her unsaved work.
const time_to_stop = forever

// No other code touches a file, so none can write over her work.
claim never uses files except [Reading.of, Document.read_again, Document.save, save_rescue_copy]

type State { app: App, saving: Saving }

// Whether a signal has arrived. On a large map there may be minutes of keys still waiting, which
// are then skipped. It takes a yield to notice a signal, but too many after that would panic.
fn is_stopping() -> Bool { tasks.is_canceled() or not tasks.yield_now() }

// Takes over the terminal, runs the view until it ends, and then puts the terminal back.
fn run_on_screen(edit state: State) -> ui.Ending {
  (ending, received) = terminal.full_screen(time_to_stop, screen => with ScreenIo = screen.io() {
    options = ui.Options { uses_mouse: false, uses_alt: false }
    ui.run(edit state, options, (edit draft, edit provider) => with ui.View = edit provider {
      ui.intercept_keys(_ => is_stopping())
      view.show(edit draft.app, draft.saving.title(draft.app))
      draft.saving.show(edit draft.app)
    })
  })

  // If a signal stopped the program, it exits by that signal once main has returned.
  if received is some(signal) { Signals.exit_with_signal(signal) }
  ending
}

// There's no chance to ask after Ctrl-C or a hangup, so neither version of the map is given up.
fn rescue(state: State) {
  claim (last Document.counts_as_saved(_, held) returned true
      and identical(held, state.app.survey.arena))
    or save_rescue_copy(state.app.survey.value) called

  // The copy is of her own map, and never of a preview.
  claim before save_rescue_copy(rescued) { identical(rescued, state.app.survey.value) }

  survey = state.app.survey.value
  if state.saving.document.counts_as_saved(survey.arena) { return }
  name = save_rescue_copy(survey) catch e {
    Log.line("fair-arena: can't keep your unsaved map, so it's printed instead: {e}")
    Console.print(map_file.encode(survey))
    return
  }

  Log.line("fair-arena: your unsaved map is in {name}")
}

// Returns the exit code.
fn edit_and_rescue(edit state: State) -> u8 {
  claim run_on_screen returned :quit or rescue(state) called

  ending = run_on_screen(edit state) catch e {
    rescue(state)
    return io.report(1, "fair-arena: can't use the terminal: {e}")
  }

  if ending is :quit { return 0 }
  rescue(state)
  130  // as a shell reports Ctrl-C
}

fn main() -> u8 {
  // Whatever the options are, no new map is larger than the limit.
  claim every Reading.or_blank(_, _) returned reading {
    not reading.is_new() or reading.arena.terrain.width * reading.arena.terrain.height <= 1_048_576
  }

  options = cli.read<Options>("fair-arena") catch e { return cli.report(e) }
  reading = Reading.or_blank(options.file.path(), () => options.blank_map()) catch e {
    return match e {
      TooLarge(_) => cli.report(
        cli.invalid(
          "fair-arena",
          "a new map may have 1,048,576 cells at most, which is 1024 by 1024",
        )
      )
      io.Error(problem) => io.report(1, "fair-arena: {problem}")
      map_file.Invalid(invalid) => io.report(
        1,
        "fair-arena: that file isn't a valid map: {system.unquoted_line(invalid.reason)}",
      )
    }
  }

  if not reading.is_new() and (options.width is not none or options.height is not none) {
    return cli.report(cli.invalid("fair-arena", "--width and --height are only for a new map"))
  }

  (app, saving) = open_editor(reading)
  var state = State { app, saving }

  // The screen catches these itself. Once it has closed, they mustn't cut the rescue short.
  sockets.ignore_signals([:int, :term, :hup, :quit], () => edit_and_rescue(edit state))
}
