// These tests run the real main on a fake terminal. Time is simulated, so waiting takes no time.
import sockets { FakeSignals }
import system { FakeDisk, FakeEnv, FakeLog, FakeStdin, FakeStdout }
import unix { FakeTerminal }
import ./game { Game, is_same }
import ./testing/play { play_cart }
import ./app { load }

with Env = FakeEnv.new(),
  Fs, Disk, FileInfo, FileControl = FakeDisk.new(),
  Log = FakeLog.new(),
  Signals = FakeSignals.new(),
  Stdin = FakeStdin { input: [], stays_open: true },
  Stdout, Console = FakeStdout.new(),
  Terminal = FakeTerminal.new()

test "q quits, and the terminal is put back" {
  // If the q were lost, the program would rightly keep running.
  run_as_written()
  Stdin.after(1s, "\r\r")
  Stdin.after(3300ms, " ")
  Stdin.after(4s, "qq")
  expect main() == 0 and Terminal.mode is :normal
  expect Stdout.out.contains("Yours!")
}

test "Ctrl-C isn't a success" {
  run_as_written()
  Stdin.after(1s, "\x03")
  expect main() == 130
}

test "the terminal is put back after SIGTERM" {
  run_as_written()  // If the signal were lost, the program would rightly keep running.
  Signals.after(1s, :term)
  _ = main()
  expect Terminal.mode is :normal and Signals.exit_signal == :term
}

test "it says so if there's no terminal" {
  Terminal.attached = false
  expect main() == 1 and Log.lines.any(line => line.contains("can't use the terminal"))
  expect Fs.files.is_empty()
}

test "the game ends by giving its seed" {
  run_as_written()
  Env.arguments = ["--seed", "42"]
  Stdin.after(1s, "q")
  expect main() == 0
    and Stdout.out.contains("Profit in all: $0.00.")
    and Stdout.out.contains("--seed 42")
}

test "a seed that's out of range is refused" {
  run_as_written()
  Env.arguments = ["--seed", each("-1", "4294967296", "roses")]
  expect main() == 2
}

fn saved_game(path: Str) -> Game {
  file = Fs.files.get(path) else panic("nothing is saved in {path}")
  load(file).game
}

// Types the keys that buy the second cart of seed 179 at 180%, and let the others go until the
// sixth. Returns a time at which that one stands at 120%.
fn type_until_lilies() -> Duration {
  // A cart stands for 2.2 s before its clock starts, and for 1.8 s once it has gone.
  Env.arguments = ["--seed", "179"]
  Stdin.after(1s, "\r\rn")
  Stdin.after(5010ms, " ")
  for at in [7000ms, 8800ms, 10600ms] { Stdin.after(at, "n") }
  17630ms
}

// The same game, played without a break.
fn game_at_lilies() -> Game {
  var game = Game.new(179)
  for number in 1..=5 {
    play_cart(edit game, if number == 2 { 180 } else { none })
  }

  while game.phase is not :bidding(_) { game.advance() }
  for _ in 0..60 { game.tick() }
  game
}

test "every way of leaving saves the cart that's in the hall, at its price" {
  run_as_written()
  at = type_until_lilies()
  match each("Q", "Ctrl-C", "SIGTERM", "hangup") {
    "Q" => Stdin.after(at, "qq")
    "Ctrl-C" => Stdin.after(at, "\x03")
    "SIGTERM" => Signals.after(at, :term)
    else => Signals.after(at, :hup)
  }

  _ = main()
  expect saved_game("flowers.save").lot()?.price == 120
  expect is_same(saved_game("flowers.save"), game_at_lilies())
}

test "a saved season is offered in spite of --seed, and carries on as if it had never been left" {
  run_as_written()
  Stdin.after(type_until_lilies(), "qq")
  expect main() == 0

  Env.arguments = ["--seed", "5"]
  Stdout.out = ""
  Stdin.after(1s, "\r")
  Stdin.after(60s, "\r")
  Stdin.after(63s, "qq")
  expect main() == 0
  for text in ["Week 1 of 4, Monday", "holds $51.40", "12 lilies", "120% of usual", "Paused."] {
    expect Stdout.out.contains(text)
  }

  var game = game_at_lilies()
  play_cart(edit game, none)
  expect Stdout.out.contains("Vera buys at 64%.") and is_same(saved_game("flowers.save"), game)
}

test "a new season takes --seed, and quitting before it's confirmed leaves the file alone" {
  run_as_written()
  before = App.new(179).to_save().to_file()
  Fs.files["old"] = before
  Env.arguments = ["--seed", "5", "--save", "old"]
  (keys, seed) = each(("q", 179), ("nq", 179), ("n\x03", 179), ("nyqq", 5))
  Stdin.after(1s, keys)
  _ = main()
  expect saved_game("old").seed == seed and Fs.files.size == 1
  expect (Fs.changes_tried == 0) == (seed == 179)
}

test "a finished season isn't offered" {
  run_as_written()
  var app = App.new(179)
  while app.game.phase is not :season_over {
    app.let_go()
    app.advance()
  }

  Fs.files["flowers.save"] = app.to_save().to_file()
  Env.arguments = ["--seed", "5"]
  Stdin.after(1s, "q")
  expect main() == 0 and Stdout.out.contains("To win") and saved_game("flowers.save").seed == 5
}

test "a damaged save is named and left as it was" {
  run_as_written()
  Stdin.after(type_until_lilies(), "qq")
  expect main() == 0
  var file = copy Fs.files["flowers.save"]
  match each("half", "one byte", "empty") {
    "half" => file.truncate(file.size / 2)
    "one byte" => file[file.size / 2] ^= 1
    else => file.clear()
  }

  Fs.files["flowers.save"] = file
  expect main() == 1 and Fs.files["flowers.save"] == file
  expect Log.lines == ["flowers: flowers.save isn't a whole, undamaged save"]
}

test "a save that can't be read is named and left as it was" {
  Fs.files["flowers.save"] = App.new(1).to_save().to_file()
  Fs.denied = ["flowers.save"]
  expect main() == 1 and Fs.changes_tried == 0
  expect Log.lines.any(line => line.contains("flowers.save"))
}

test "a power cut at any point in a save leaves the last one whole, or the new one" {
  run_as_written()
  Fs.files["flowers.save"] = App.new(179).to_save().to_file()
  Disk.power_loss_after = each(0..12)
  Stdin.after(1s, "\r\rn")
  Signals.after(2s, :term)
  _ = main()
  Disk.restart(each(0..5))
  game = saved_game("flowers.save")
  expect game.seed == 179 and game.phase is :morning | :settled(_)
}

test "with a save in a folder that doesn't exist, the game plays, and says that it couldn't save" {
  run_as_written()
  Env.arguments = ["--save", "nowhere/game"]
  Stdin.after(1s, "\r\r")
  Stdin.after(3300ms, " ")
  Stdin.after(4s, "qq")
  Stdin.after(5s, "q")
  expect main() == 0 and Fs.files.is_empty()
  for text in ["Yours!", "Couldn't save the season", "will be lost"] {
    expect Stdout.out.contains(text)
  }

  expect Log.lines == ["flowers: couldn't save: nowhere/game: no such file or folder"]
}
