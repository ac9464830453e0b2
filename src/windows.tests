// These tests run the real main in one window or in several at once, on one simulated disk.
import random
import sim
import extra/tui
import server/scenarios { HostProcess, becomes_true, read_file_bytes, remove_file, start_command }
import ./main
import ./save { Save }
import ./testing/pages { read_rows }
import ./testing/player { down, right, up }

const path = "flowers.save"

fn screen(window: HostProcess) -> Text {
  var pane = tui.Pane.new(80, 24, 0)
  _ = pane.push(window.terminal_output().bytes)
  pane.frame(0).text()
}

// Types the keys, and waits for the screen to show the text.
fn press(window: HostProcess, keys: Str, expected: Str) {
  window.type_text(keys)
  expect becomes_true(5s, () => screen(window).contains(expected))
}

fn open_window(expected: Str) -> HostProcess {
  window = start_command("--seed 179", has_terminal: true)
  press(window, "", expected)
  window
}

// Ends a game with these keys, which have to be enough.
fn quit(window: HostProcess, keys: Str) {
  window.type_text(keys)
  expect window.wait_for_exit(5s) == 0
}

// This leaves a bid at the opening price, and then starts the auction.
fn buy_first_cart(window: HostProcess) {
  press(window, up.repeat(16) + "\rb", "Yours! 8 irises for $28.80.")
}

test "a game that's quit leaves a summary, and Escape goes back to its offer" with scenarios {
  scenarios.run(main.main, autostart: false, () => {
    first = open_window("To win")
    press(first, "\r", "Your orders")
    buy_first_cart(first)
    quit(first, "qq")
    expect screen(first).contains("Week 1, Monday. Profit in all: -$28.80. Weeks won: 0.")
    played = read_file_bytes(path)

    second = open_window("a season under way")
    press(second, "n", "This one will be lost")
    press(second, "\x1b", "Press Enter to carry on.")
    expect screen(second).contains("Your till holds $71.20")
    quit(second, "q")
    expect played is not none and read_file_bytes(path) == played
  })
}

test "a long reason for a failed save loses its start, and a small window still warns"
    with scenarios {
  scenarios.run(main.main, autostart: false, () => {
    window = start_command("--save {"x".repeat(100)}/game", has_terminal: true)
    press(window, "", "To win")
    press(window, "q", "will be lost")
    expect read_rows(screen(window), 10, 3)
      == ["", "…{"x".repeat(48)}/game: no such file or folder", ""]

    window.resize(79, 24)
    press(window, "", "Couldn't save! Press Q to quit anyway.")
    quit(window, "q")
  })
}

test "a forgotten window doesn't undo what was played in another" with scenarios {
  scenarios.run(main.main, autostart: false, () => {
    forgotten = open_window("To win")
    second = open_window("a season under way")
    press(second, "\r", "Your orders")
    buy_first_cart(second)
    quit(second, "qq")
    played = read_file_bytes(path)

    match each("hangup", "SIGTERM", "Q", "playing on") {
      "hangup" => forgotten.signal(:hup)
      "SIGTERM" => forgotten.signal(:term)
      "Q" => {
        press(forgotten, "q", "flowers.save: the file was changed elsewhere")
        quit(forgotten, "q")
      }
      else => {
        press(forgotten, "\r\rn", "Couldn't save the season")
        press(forgotten, "", "Get ready")
        press(forgotten, "n", "Noor buys at 100%")
        expect screen(forgotten).contains("Couldn't save the season")
        quit(forgotten, "qqq")
      }
    }

    expect forgotten.wait_for_exit(5s) is not none and read_file_bytes(path) == played
    expect forgotten.terminal_output().contains("the file was changed elsewhere")
    _ = open_window("Your till holds $71.20")
  })
}

test "a look from another window doesn't stop a game from saving, and nor does deleting the file"
    with scenarios {
  scenarios.run(main.main, autostart: false, () => {
    first = open_window("To win")
    quit(open_window("a season under way"), "\rqq")
    press(first, "\r", "Your orders")
    buy_first_cart(first)
    quit(open_window("Your till holds $71.20"), "q")

    remove_file(path)
    press(first, "", "Get ready")
    press(first, "b", "Yours! 9 roses")
    quit(open_window("Your till holds $22.60"), "q")
    expect not first.terminal_output().contains("Couldn't save")
  })
}

// A game that's paused in the hall. `seen` is what the file held when it last read or wrote it.
data Window { process: HostProcess, seen: List<u8>? }

fn Window.new() -> Window {
  process = open_window("Enter")
  press(process, "\r", "Your orders")
  if not screen(process).contains("Paused.") { press(process, "p", "Paused.") }
  Window { process, seen: read_file_bytes(path) }
}

// Has the game save in one of the ways that it can, with this as the player's price. Returns
// whether it said that it couldn't.
fn Window.save(self, way: Str, price: Int) -> Bool {
  press(@process, down.repeat(30) + right.repeat(price - 30), "Your price {price}%")
  match way {
    "a cart" => {
      press(@process, "\r\r", "Get ready")
      press(@process, "np", "Paused.")
      return screen(@process).contains("Couldn't save the season")
    }
    "Q" => @process.type_text("qq")
    "Ctrl-C" => @process.type_text("\x03\x03")
    "SIGTERM" => @process.signal(:term)
    else => @process.signal(:hup)
  }

  expect @process.wait_for_exit(1m) is not none
  @process.terminal_output().contains("flowers: couldn't save")
}

fn saved_price() -> Int? { Save.from_file(try read_file_bytes(path))?.price }

test "whatever three windows do, a game saves just when the file is gone or as it left it"
    with scenarios {
  set_time_limit(120s)
  var rng = random.new(each(0..12))
  scenarios.run(main.main, autostart: false, () => {
    var windows = Map<Int, Window>()

    // No two saves have the same price, so it tells whose the file is.
    for price in 31..=44 {
      if rng.below(6) == 0 { remove_file(path) }
      number = rng.below(3)
      var window = windows.swap_remove(number) else {
        windows[number] = Window()
        continue
      }

      before = read_file_bytes(path)
      way = ["Q", "Ctrl-C", "SIGTERM", "hangup"].get(rng.below(8)) else "a cart"
      has_warned = window.save(way, price)
      after = read_file_bytes(path)
      if before is none or before == window.seen {
        expect not has_warned and saved_price() == price
        window.seen = after
      } else {
        expect after == before and has_warned
      }

      if way == "a cart" { windows[number] = window }
    }
  })
}

test "of two games that save at the same instant, one keeps the file and the other is told"
    with scenarios {
  scenarios.run(main.main, autostart: false, () => {
    // The first game stalls at each point of its save in turn, while a second opens and saves.
    first = Window()
    operation = each(1..=40)
    (has_first_warned, second) = sim.pause_at_file_operation(
      operation,
      1m,
      () => first.save("Q", 41),
      _ => (saved_price() == 41, Window().save("Q", 42)),
    )

    if operation == 40 { expect second is none }  // So no operation was left out.
    (has_seen_first, has_second_warned) = second else return
    expect has_first_warned == (not has_seen_first and not has_second_warned)
    expect saved_price() == if has_second_warned { 41 } else { 42 }
  })
}

test "a signal at any point in a save doesn't make a game take its own file for another's"
    with scenarios {
  scenarios.run(main.main, autostart: false, () => {
    window = open_window("To win")
    operation = each(1..=40)
    (_, signal) = sim.pause_at_file_operation(
      operation,
      1m,
      () => {
        window.type_text("\r\rn")
        _ = window.wait_for_exit(3s)
      },
      _ => window.signal(:term),
    )

    if operation == 40 { expect signal is none }  // So no operation was left out.
    expect not window.terminal_output().contains("flowers: couldn't save")
    file = read_file_bytes(path) else panic("there's no save")
    expect Save.from_file(file)?.moves == [:advance, :let_go]
  })
}
