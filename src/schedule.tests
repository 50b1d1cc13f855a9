// In these tests a tile's body is a text, and each piece is one letter of it.
fn next_letter(edit body: Text) -> Piece {
  letter = copy body.first_bytes(1).bytes
  body = body[letter.size..]
  Piece { bytes: letter, is_last: body.is_empty() }
}

fn summary(frames: [Frame]) -> Text {
  words = frames.map(frame => match frame {
    :data(id, bytes) => "{id}{bytes.utf8_lossy()}"
    :done(id) => "{id}:done"
    :canceled(id) => "{id}:canceled"
  })

  words.join(" ")
}

fn finish(edit schedule: Schedule<Text>) -> Text {
  var frames = List<Frame>()
  while not schedule.is_empty() { frames += schedule.take_turn(next_letter) }
  summary(frames)
}

fn tile_at(column: Int, row: Int) -> Tile { Tile { zoom: 20, column, row } }

// The tiles make a row, and their ids count from 1.
fn schedule_of(bodies: [Str]) -> Schedule<Text> {
  var schedule = Schedule<Text>.new()
  for i, body in bodies { schedule.add(i + 1, tile_at(i, 0), body) }
  schedule
}

test "the first four tiles take turns, and the next joins when one ends" {
  var schedule = schedule_of(["abc", "d", "ef", "", "gh", "i", "j"])
  expect finish(edit schedule)
    == "1a 2d 2:done 3e 4:done 1b 3f 3:done 5g 6i 6:done 1c 1:done 5h 5:done 7j 7:done"
}

type PieceCount = Int where 1 <= it <= 4

test "while a tile waits, at most three turns go to tiles behind it" (sizes: List<PieceCount>) {
  var schedule = Schedule<Text>.new(), overtaken = List.filled(sizes.size, 0)
  for i, size in sizes { schedule.add(i + 1, tile_at(0, 0), "x".repeat(size)) }
  while not schedule.is_empty() {
    [:data(id, _), ..] = schedule.take_turn(next_letter) else panic("nothing was sent")
    overtaken[id - 1] = 0
    for job in schedule.jobs {
      if job.id < id { overtaken[job.id - 1] += 1 }
    }

    expect overtaken.all(turns => turns <= 3)
  }
}

test "a tile that is canceled before its last piece is never done" {
  var schedule = schedule_of(["ab", "c"])
  expect summary(schedule.take_turn(next_letter)) == "1a"
  expect summary(schedule.cancel(1)) == "1:canceled"
  expect finish(edit schedule) == "2c 2:done"
}

test "a tile that has ended can't be canceled, and its id can't be used again" {
  var schedule = schedule_of(["a", "b"])
  _ = schedule.cancel(2)
  expect finish(edit schedule) == "1a 1:done"
  expect schedule.cancel(each(1, 2, 3)) fails :no_such_tile
  expect schedule.add(each(1, 2), tile_at(0, 0), "c") fails :stale_id
}

test "a full schedule takes another tile once one has ended" {
  var schedule = schedule_of(List<Str>.filled(max_unfinished, "a"))
  expect schedule.add(5000, tile_at(0, 0), "a") fails :too_many_tiles
  _ = schedule.cancel(7)
  schedule.add(5000, tile_at(0, 0), "a")
}

// A screen that shows whole tiles of the row, from `first` to `last`.
fn screen(first: Int, last: Int) -> Viewport {
  Viewport { zoom: 20, left: 4096 * first, top: 0, right: 4096 * (last + 1), bottom: 4096 }
}

test "a notice cancels the tiles that have left, and the rest go from the center outward" {
  var schedule = schedule_of(["aa", "bb", "c", "d", "e", "f", "g"])
  for _ in 0..2 { _ = schedule.take_turn(next_letter) }
  expect summary(schedule.look_at(screen(1, 5))) == "1:canceled 7:canceled"
  expect finish(edit schedule) == "4d 4:done 3c 3:done 5e 5:done 2b 2:done 6f 6:done"
}

test "one unit of a tile keeps it on the screen, and a change of zoom doesn't" {
  var schedule = schedule_of(["a", "b", "c"])
  expect summary(schedule.look_at(Viewport { ..screen(1, 1), left: 4095 })) == "3:canceled"
  expect summary(schedule.look_at(Viewport { ..screen(0, 2), zoom: 19 })) == "2:canceled 1:canceled"
}

test "a tile that is requested after a notice takes its place by that notice" {
  var schedule = Schedule<Text>.new()
  _ = schedule.look_at(screen(0, 8))
  schedule.add(1, tile_at(4, 1), "a")  // This is near the center, but below the screen.
  schedule.add(2, tile_at(0, 0), "b")
  schedule.add(3, tile_at(4, 0), "c")
  expect finish(edit schedule) == "3c 3:done 2b 2:done 1a 1:done"
}

test "a late request joins tiles that are part-sent, behind any that it ties with" {
  var schedule = schedule_of(["ab", "cd"])
  _ = schedule.look_at(screen(0, 4))
  expect summary(schedule.take_turn(next_letter)) == "2c"
  schedule.add(3, tile_at(3, 0), "e")
  schedule.add(4, tile_at(2, 0), "f")
  expect schedule.jobs.map(job => job.id) == [4, 2, 3, 1]
  expect finish(edit schedule) == "2d 2:done 3e 3:done 1a 4f 4:done 1b 1:done"
}

type Column = Int where 0 <= it <= 7
type EarlyId = Int where 1 <= it <= 8
type Step = add(Column) | cancel(EarlyId) | pan(Column, Column) | take_turn

// What a client knows of a tile that it requested.
data Wanted { column: Int, text: Text = "", is_dropped: Bool = false, endings: List<Text> = [] }

fn receive(edit tiles: List<Wanted>, frames: [Frame]) {
  for frame in frames {
    match frame {
      :data(id, bytes) => {
        expect not tiles[id - 1].is_dropped and tiles[id - 1].endings.is_empty()
        tiles[id - 1].text.add(bytes.utf8_lossy())
      }
      :done(id) => tiles[id - 1].endings.push("done")
      :canceled(id) => tiles[id - 1].endings.push("canceled")
    }
  }
}

test "a tile that is dropped in time is canceled, and any other arrives whole" (steps: List<Step>) {
  var schedule = Schedule<Text>.new(), tiles = List<Wanted>()
  for step in steps {
    match step {
      :add(column) => {
        tiles.push(Wanted { column })
        schedule.add(tiles.size, tile_at(column, 0), "{tiles.size}x")
      }
      :cancel(id) => {
        if edit tiles.get(id - 1) is some(tile) and tile.endings.is_empty() {
          tile.is_dropped = true
        }

        receive(edit tiles, schedule.cancel(id) catch _ { [] })
      }
      :pan(a, b) => {
        (first, last) = (min(a, b), max(a, b))
        for edit tile in tiles {
          if tile.endings.is_empty() and not first <= tile.column <= last { tile.is_dropped = true }
        }

        receive(edit tiles, schedule.look_at(screen(first, last)))
      }
      :take_turn => if not schedule.is_empty() {
        receive(edit tiles, schedule.take_turn(next_letter))
      }
    }
  }

  while not schedule.is_empty() { receive(edit tiles, schedule.take_turn(next_letter)) }
  for i, tile in tiles {
    expect tile.endings == [if tile.is_dropped { "canceled" } else { "done" }]
    expect tile.is_dropped or tile.text == "{i + 1}x"
  }
}
