// testwall FOLDER
//
// Checks ballot scanners against known test ballots, and shows how each one stands.
import cli
import io
import screen_io { ScreenIo }
import system
import terminal
import zone
import extra/term_ui as ui
import ./running_wall { Refusal, RunningWall }
import ./view { Screen }

// Checks the scanners in FOLDER/scanners.csv against their test decks, as their results arrive.
data Options { folder: cli.File }

Options is cli.Cli { folder as "FOLDER" }

const look_interval = 1s

// On a busy wall the next look is due as soon as one ends. It waits this long, so that the keys
// that were typed meanwhile go first.
const time_for_keys = 10ms

// How long the program has to finish after a signal such as SIGTERM.
const time_to_stop = 5s

const lost_history_advice: LogLine =
  "Restore wall.json, or else move both records/ and results/ away and test again."

const old_history_advice: LogLine =
  "Restore a later wall.json, or else move those records away and order fresh runs."

// Takes over the terminal, runs the view until it ends, and then puts the terminal back.
fn run_on_screen(edit running: RunningWall) -> ui.Ending {
  var screen = Screen {}, is_look_due = false
  (ending, received) = terminal.full_screen(time_to_stop, tty => with ScreenIo = tty.io() {
    // Undoing an event couldn't undo what it has written to the folder.
    ui.run_without_undo(
      ui.Options { theme: view.theme },
      (edit provider) => with ui.View = edit provider {
        view.show(edit screen, edit running)

        // A steady beat could bring a late look so close to the next that a half-copied file
        // settled.
        if not is_look_due and ui.after("look", look_interval) { is_look_due = true }
        if is_look_due and ui.after("keys", time_for_keys) {
          is_look_due = false
          running.refresh()
        }
      },
    )
  })

  // If a signal stopped the program, it exits by that signal once main has returned.
  if received is some(signal) { Signals.exit_with_signal(signal) }
  ending
}

pub fn main() -> u8 {
  options = cli.read<Options>("testwall") catch e { return cli.report(e) }
  times = zone.local(system.time_zone()) catch e { return io.report(2, "testwall: {e}") }
  var running = running_wall.open(options.folder.path(), times) catch e {
    return io.report(1, match e {
      io.Error(reason) => "testwall: {reason}"
      Refusal(:in_use) => "testwall: another wall is already running on that folder"
      Refusal(:damaged_history(reason)) => "testwall: wall.json is damaged: {reason}"
      Refusal(:missing_history) =>
        "testwall: wall.json is missing, but there are records. {lost_history_advice}"
      Refusal(:old_history(ids)) => {
        names = system.unquoted_line(ids.join(", "))
        "testwall: wall.json is older than the records of {names}. {old_history_advice}"
      }
    })
  }

  ending = run_on_screen(edit running) catch e {
    return io.report(1, "testwall: can't use the terminal: {e}")
  }

  running.finish()
  if running.save_failure is some(reason) {
    return io.report(1, "testwall: the latest changes weren't saved: {reason}")
  }

  match ending {
    :quit => 0
    :interrupted => 130  // as a shell reports Ctrl-C
  }
}
