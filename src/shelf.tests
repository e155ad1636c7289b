import system { FakeDisk }
import ./helpers { game_on }

with Fs, Disk, FileInfo, FileControl = FakeDisk.new()

fn worm_on_day(day: Int) -> Worm {
  text = "The red cat"
  var state = game_on(text)
  for _ in 1..day { _ = state.sleep() }
  Worm { text, state }
}

fn saved_day() -> Int? { saved.decode(io.read("pip.worm"))?.state.day }

test "a worm is kept in one file, and no other worm can have its name" {
  var hold = create("pip", worm_on_day(1))
  expect saved_day() == 1
  hold.save(worm_on_day(2))
  expect create("pip", worm_on_day(3)) fails io.Error { reason: :exists, .. }
  expect saved_day() == 2 and io.list_names(".") == ["pip.worm"]
}

test "a full disk leaves the folder as it was, and an unchanged worm needs no room" {
  var hold = create("pip", worm_on_day(1))
  Fs.free_bytes = 0
  hold.save(worm_on_day(1))
  expect hold.save(worm_on_day(2)) fails io.Error { reason: :full, .. }
  expect create("dot", worm_on_day(1)) fails io.Error { reason: :full, .. }
  expect create("pip", worm_on_day(1)) fails io.Error { reason: :exists, .. }
  expect saved_day() == 1 and io.list_names(".") == ["pip.worm"]
}

test "whatever has taken the place of a worm's file is left alone" {
  var hold = create("pip", worm_on_day(1))
  match each("replaced", "edited", "copied") {
    "replaced" => io.save("pip.worm", "My shopping list")
    "edited" => io.open_to_write("pip.worm").write_at(0, "My shopping list")
    else => io.save("pip.worm", io.read("pip.worm"))
  }

  theirs = io.read("pip.worm")
  expect hold.save(worm_on_day(2)) fails io.Error { reason: :changed, .. }
  expect io.read("pip.worm") == theirs and io.list_names(".") == ["pip.worm"]
}

test "a file that was removed is written again" {
  var hold = create("pip", worm_on_day(1))
  io.remove("pip.worm")
  hold.save(worm_on_day(2))
  expect saved_day() == 2
}
