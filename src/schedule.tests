// In these tests a tile's body is a text, and each piece is one letter of it.
fn next_letter(edit body: Text) -> Piece {
  letter = copy body.first_bytes(1).bytes
  body = body[letter.size..]
  Piece { bytes: letter, is_last: body.is_empty() }
}

fn summary(frames: [Frame]) -> Text {
  words = frames.map(frame => match frame {
    :data(id, bytes) => "{id}{bytes.utf8_lossy()}"
    :done(id) => "{id}:done"
    :canceled(id) => "{id}:canceled"
  })

  words.join(" ")
}

fn finish(edit schedule: Schedule<Text>) -> Text {
  var frames = List<Frame>()
  while not schedule.is_empty() { frames += schedule.take_turn(next_letter) }
  summary(frames)
}

fn tile_at(column: Int, row: Int) -> Tile { Tile { zoom: 20, column, row } }

// The tiles make a row, and their ids count from 1.
fn schedule_of(bodies: [Str]) -> Schedule<Text> {
  var schedule = Schedule<Text>.new()
  for i, body in bodies { schedule.add(i + 1, tile_at(i, 0), body) }
  schedule
}

test "the first four tiles take turns, and the next joins when one ends" {
  var schedule = schedule_of(["abc", "d", "ef", "", "gh", "i", "j"])
  expect finish(edit schedule)
    == "1a 2d 2:done 3e 4:done 5g 6i 6:done 7j 7:done 1b 3f 3:done 5h 5:done 1c 1:done"
}

test "a tile that is canceled before its last piece is never done" {
  var schedule = schedule_of(["ab", "c"])
  expect summary(schedule.take_turn(next_letter)) == "1a"
  expect summary(schedule.cancel(1)) == "1:canceled"
  expect finish(edit schedule) == "2c 2:done"
}

test "a tile that has ended can't be canceled, and its id can't be used again" {
  var schedule = schedule_of(["a", "b"])
  _ = schedule.cancel(2)
  expect finish(edit schedule) == "1a 1:done"
  expect schedule.cancel(each(1, 2, 3)) fails :no_such_tile
  expect schedule.add(each(1, 2), tile_at(0, 0), "c") fails :stale_id
}

test "a full schedule takes another tile once one has ended" {
  var schedule = schedule_of(List<Str>.filled(max_unfinished, "a"))
  expect schedule.add(5000, tile_at(0, 0), "a") fails :too_many_tiles
  _ = schedule.cancel(7)
  schedule.add(5000, tile_at(0, 0), "a")
}
