// These tests run the real main in several windows at once, on one simulated disk.
import extra/tui
import server/scenarios { HostProcess, becomes_true, read_file_bytes, remove_file, start_command }
import ./main

const path = "flowers.save"

fn screen(window: HostProcess) -> Text {
  var pane = tui.Pane.new(80, 24, 0)
  _ = pane.push(window.terminal_output().bytes)
  pane.frame(0).text()
}

// Types the keys, and waits for the screen to show the text.
fn press(window: HostProcess, keys: Str, expected: Str) {
  window.type_text(keys)
  expect becomes_true(5s, () => screen(window).contains(expected))
}

fn open_window(expected: Str) -> HostProcess {
  window = start_command("--seed 179", has_terminal: true)
  press(window, "", expected)
  window
}

// Ends a game with these keys, which have to be enough.
fn quit(window: HostProcess, keys: Str) {
  window.type_text(keys)
  expect window.wait_for_exit(5s) == 0
}

// This leaves a bid at the opening price, and then starts the auction.
fn buy_first_cart(window: HostProcess) {
  press(window, "\x1b[A".repeat(16) + "\rb", "Yours! 8 irises for $28.80.")
}

test "a forgotten window doesn't undo what was played in another" with scenarios {
  scenarios.run(main.main, autostart: false, () => {
    forgotten = open_window("To win")
    second = open_window("a season under way")
    press(second, "\r", "Your orders")
    buy_first_cart(second)
    quit(second, "qq")
    played = read_file_bytes(path)

    match each("hangup", "SIGTERM", "Q", "playing on") {
      "hangup" => forgotten.signal(:hup)
      "SIGTERM" => forgotten.signal(:term)
      "Q" => {
        press(forgotten, "q", "flowers.save: the file was changed elsewhere")
        quit(forgotten, "q")
      }
      else => {
        press(forgotten, "\r\rn", "Couldn't save the season")
        press(forgotten, "", "Get ready")
        press(forgotten, "n", "Noor buys at 100%")
        expect screen(forgotten).contains("Couldn't save the season")
        quit(forgotten, "qqq")
      }
    }

    expect forgotten.wait_for_exit(5s) is not none and read_file_bytes(path) == played
    expect forgotten.terminal_output().contains("the file was changed elsewhere")
      or forgotten.stderr().contains("the file was changed elsewhere")
    _ = open_window("Your till holds $71.20")
  })
}

test "a look from another window doesn't stop a game from saving, and nor does deleting the file"
    with scenarios {
  scenarios.run(main.main, autostart: false, () => {
    first = open_window("To win")
    quit(open_window("a season under way"), "\rqq")
    press(first, "\r", "Your orders")
    buy_first_cart(first)
    quit(open_window("Your till holds $71.20"), "q")

    remove_file(path)
    press(first, "", "Get ready")
    press(first, "b", "Yours! 9 roses")
    quit(open_window("Your till holds $22.60"), "q")
    expect not first.terminal_output().contains("Couldn't save")
  })
}
