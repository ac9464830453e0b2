// flowers
//
// Plays Flowers on the Clock on the terminal until the player quits.
import cli
import io
import screen_io { ScreenIo }
import system
import terminal
import extra/term_ui as ui
import ./app { App }
import ./save { Save }
import ./save_file { SaveFile }
import ./screen/farewell { farewell }
import ./screen/warning
import ./seeds { random_seed }
import ./view

// An auction game: buy flowers as their price falls, before your rivals do.
data Options {
  seed: u32?,       // deal the same carts as another game with this seed
  save: cli.File?,  // keep the season in this file, and not in flowers.save
}

Options is cli.Cli { seed as "--seed N", save as "--save FILE" }

// How long the program has to finish after a signal such as SIGTERM.
const time_to_stop = 5s

type Damaged {}

// The view can change only what `ui.run` hands it, so the file goes along with the app.
data AppAndFile { app: App, file: SaveFile }

// Offers the unfinished season that's saved here, if there is one.
fn open_season(path: Path, new_seed: Int) -> AppAndFile {
  var file = SaveFile.new(path)
  contents = file.read() else return AppAndFile { app: App.new(new_seed), file }
  saved = App.from_save(Save.from_file(contents) else fail Damaged {}, new_seed)
  AppAndFile { app: if saved.game.phase is :season_over { App.new(new_seed) } else { saved }, file }
}

// Takes over the terminal, runs the view until it ends, and then puts the terminal back.
fn run_on_screen(edit state: AppAndFile) -> ui.Ending {
  (ending, received) = terminal.full_screen(time_to_stop, screen => with ScreenIo = screen.io() {
    ui.run(
      edit state,
      ui.Options { uses_mouse: false },
      (edit draft, edit provider) => with ui.View = edit provider {
        view.show(edit draft.app, contents => draft.file.write(contents))
      },
    )
  })

  // The view saves before it quits, but it isn't told of a signal or of the end of the input.
  if ending is :interrupted and not state.app.is_choosing() {
    state.app.save(contents => state.file.write(contents))
  }

  // If a signal stopped the program, it exits by that signal once main has returned.
  if received is some(signal) { Signals.exit_with_signal(signal) }
  ending
}

fn main() -> u8 {
  // A file that can't be read, or is damaged, is left untouched.
  claim before SaveFile.write(_, _) { open_season returned _ }

  // Every save goes through the one function that looks for another game's.
  claim never uses files except [io.read, io.update]
  claim never uses io.update except [SaveFile.write]

  options = cli.read<Options>("flowers") catch e { return cli.report(e) }
  path: Path = if options.save is some(file) { file.path() } else { "flowers.save" }
  new_seed = if options.seed is some(seed) { Int(seed) } else { random_seed() }
  var state = open_season(path, new_seed) catch e {
    return match e {
      io.Error(problem) => io.report(1, "flowers: can't read the save: {problem}")
      Damaged(_) => io.report(1, "flowers: {path.display()} isn't a whole, undamaged save")
    }
  }

  ending = run_on_screen(edit state) catch e {
    return io.report(1, "flowers: can't use the terminal: {e}")
  }

  app = state.app
  if app.save_problem is some(problem) {
    Log.line("flowers: couldn't save: {system.unquoted_line(warning.explain(problem))}")
  }

  Console.print(farewell(app.game))
  if ending is :interrupted or app.is_interrupted { 130 } else { 0 }  // as a shell reports Ctrl-C
}
