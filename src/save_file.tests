import system { FakeDisk }

with Fs, Disk, FileInfo, FileControl = FakeDisk.new()

test "a file that has appeared is left alone, whatever it holds, until it has gone again" {
  var file = SaveFile.new("season")
  expect file.read() is none
  theirs = each("", "theirs", "mine")
  Fs.write_file("season", theirs)
  for _ in 0..2 {
    expect file.write("mine") fails io.Error { reason: :changed, .. }
  }

  expect io.read_text("season") == theirs

  io.remove("season")
  file.write("mine")
  expect io.read_text("season") == "mine"
}

test "a game's own earlier save is left alone, once someone has put it back" {
  var file = SaveFile.new("season")
  file.write("Monday")
  file.write("Tuesday")
  Fs.write_file("season", "Monday")
  expect file.write("Wednesday") fails io.Error { reason: :changed, .. }
}

test "saves that fail at any point aren't taken for another game's" {
  var file = SaveFile.new("season")
  file.write("Monday")
  for day in ["Tuesday", "Wednesday"] {
    failing = each(0..12)
    Fs.failing_changes = [failing]
    file.write(day) catch e { expect e.reason is not :changed and failing < 11 }
  }

  Fs.failing_changes = []
  file.write("Thursday")
  expect io.read_text("season") == "Thursday"
}
