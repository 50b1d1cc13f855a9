// These tests run the real main on a simulated network, disk and clock.
import random
import runtime
import tasks
import server/scenarios {
  checkpoint, power_loss, send_sigterm, set_disk_fault, start, write_bytes, write_bytes_until,
}
import ./transcript { Transcript }
import ./protocol

with scenarios

fn with_server(scenario: fn()) {
  scenarios.run(main, settings: ["--listen", "127.0.0.1:8090"], scenario)
}

// Sends text on the named connection, which stays open, and returns what comes back.
fn send(connection: Str, text: Str) -> Text {
  write_bytes(connection, text, 10s).bytes().utf8_lossy()
}

// Sends text, and then reads nothing for a while, so that the server has to stop partway.
fn send_and_stall(connection: Str, text: Str) -> Text {
  begun = write_bytes_until(connection, text, 0s, _ => true).bytes().utf8_lossy()
  scenarios.wait(1s)
  begun
}

fn put(shape: Str) { expect send("editor", "PUT {shape}\n") == "OK added\n" }

// The texts of tiles that are requested together, on one connection.
fn tiles(requests: [Str]) -> List<Text> {
  lines = List.filled_by(requests.size, i => "TILE {i + 1} {requests[i]}\n")
  seen = Transcript(send("viewer-{Random.below(1 << 40)}", lines.join("")))
  List.filled_by(requests.size, i => seen.complete(i + 1))
}

// The text of a tile that is requested alone.
fn tile_text(request: Str) -> Text { tiles([request])[0] }

// Puts a scribble, which can't be simplified, across the first tiles of zoom 20. Each of them is
// about 80 KB, so two are more than the simulated network holds for a client that isn't reading.
fn put_scribble(tiles: Int) {
  var rng = random.new(1)
  points =
    List.filled_by(8192 * tiles, i => "{i / 8192 * 4096 + rng.below(4096)} {rng.below(4096)}")
  put("scribble LINESTRING ({points.join(",")})")
}

// Requests the first tiles of the scribble's row, with ids from 1.
fn row_requests(count: Int) -> Text {
  List.filled_by(count, i => "TILE {i + 1} 20 {i} 0\n").join("")
}

// This is more than the sweeper removes in one change.
const crowd = 600

fn put_crowd(layer: Str) {
  puts = List.filled_by(crowd, i => "PUT p{i} IN {layer} POINT (1 2)\n")
  expect send("editor", puts.join("")) == "OK added\n".repeat(crowd)
}

const town_listing = "OK base 0 0 20 1 water 1 0 20 1 roads 5 10 20 1 shops 5 20 20 1\n"

const town_tile = "pin POINT (10 20)\nwell IN water POINT (40 60)\n"
  + "high IN roads MULTILINESTRING ((4000 100,4096 132))\ncafe IN shops POINT (100 200)\n"

fn put_town() {
  edits = """
    LAYER water 1 0 20
    LAYER shops 5 20 20
    LAYER roads 5 10 20
    PUT cafe IN shops POINT (100 200)
    PUT high IN roads LINESTRING (4000 100, 4300 200)
    PUT well IN water POINT (40 60)
    PUT pin IN base POINT (10 20)
    """
  expect send("a", edits + "\n") == "OK added\n".repeat(7)
}

// ## Connections

test "a bad request is refused, and only an unknown command closes the connection" {
  with_server(() => {
    expect send("a", "PUT well POINT (-1 2)\nPUT wéll POINT (1 2)\n")
      == "ERR out_of_range\nERR bad_name\n"

    reply = write_bytes("a", "HELLO\nPUT well POINT (1 2)\n", 1s)
    expect reply.bytes() == "ERR unknown_command\n"
    expect reply.is_closed()
    expect send("b", "PUT well POINT (1 2)\n") == "OK added\n"
  })
}

test "a request that is empty or isn't UTF-8 is an unknown command" {
  with_server(() => {
    request: List<u8> = if each(true, false) { ['\n'] } else { concat(["DELETE a", [0xff], "\n"]) }
    reply = write_bytes("a", request, 1s)
    expect reply.bytes() == "ERR unknown_command\n" and reply.is_closed()
  })
}

test "a request may have 4 MiB, and no more" {
  with_server(() => {
    (longest, ending) = ("PUT well POINT (1 2)".pad_end(4 << 20), each("\n", "\r\n"))
    expect send("a", longest + ending) == "OK added\n"
    expect send("a", longest + " " + ending) == "BYE too_long\n"
  })
}

test "a line that is too long ends the connection, even while tiles are waiting" {
  with_server(() => {
    put_scribble(4)
    requests = each("", "TILE 1 18 0 0\nTILE 2 20 0 0\nTILE 3 20 1 0\n")
    reply = write_bytes("a", requests + "x".repeat(protocol.max_line_size + 2), 10s)
    expect reply.bytes().ends_with("BYE too_long\n") and reply.is_closed()
  })
}

test "part of a request doesn't hold up the tiles" {
  with_server(() => {
    expect send("a", "TILE 1 0 0 0\nPUT well PO") == "OK\nDONE 1\n"
    expect send("a", "INT (1 2)\n") == "OK added\n"
  })
}

test "a short request is answered before the next frame, after one that came in parts" {
  with_server(() => {
    put_scribble(2)

    // The rest of the long request comes either while a tile is being sent, or after it's done.
    first = row_requests(2) + "PUT well POINT (1{" ".repeat(99)}"
    begun = if each(true, false) { send_and_stall("a", first) } else { send("a", first) }
    seen = Transcript(begun + send("a", "2)\nTILE 3 20 9 9\nCANCEL 3\n"))
    expect seen.answers == ["OK", "OK", "OK added", "OK", "OK"]
    expect seen.canceled == [3] and seen.done.sorted() == [1, 2]
  })
}

test "a silent client is dropped, and sooner if it's partway through a request" {
  with_server(() => {
    expect send("resting", "TILE 1 0 0 0\n") == "OK\nDONE 1\n"
    expect send("partway", "TILE 1 0 0 0\nTILE 2") == "OK\nDONE 1\n"
    scenarios.wait(31s)
    expect send("partway", "") == "BYE idle\n" and send("resting", "") == ""
    scenarios.wait(10m)
    expect send("resting", "") == "BYE idle\n"
  })
}

test "a client that doesn't read is dropped after a minute, and not before" {
  with_server(() => {
    put_scribble(2)
    pause = each(50s, 70s)
    _ = send_and_stall("viewer", row_requests(2))
    scenarios.wait(pause)
    rest = write_bytes("viewer", "", 1s)
    expect rest.is_closed() == (pause > 1m)
    expect rest.bytes().contains("DONE 2\n") == (pause < 1m)
  })
}

test "a viewer that stops reading doesn't hold up the others" {
  with_server(() => {
    put_scribble(2)
    _ = send_and_stall("stalled", row_requests(2))
    (edited, viewed) = simulate(only: [], () => {
      tasks.all(
        () => send("editor", "PUT well POINT (9 5000)\n"),
        () => send("viewer", "TILE 1 20 0 1\n"),
      )
    })

    expect edited == "OK added\n"
    expect Transcript(viewed).complete(1) is "" | "well POINT (9 904)\n"
  })
}

// ## Shutting down

test "a shutdown doesn't wait for an idle client" {
  with_server(() => {
    expect send("a", "PUT well POINT (1 2)\n") == "OK added\n"
    since = checkpoint()
    send_sigterm()
    expect since.exit_codes() == [0]
    expect checkpoint().at - since.at < 1000
    expect send("a", "") == "BYE shutdown\n"
  })
}

test "a shutdown finishes the tiles that were requested" {
  with_server(() => {
    put_scribble(2)
    expected = tile_text("20 1 0")
    begun = send_and_stall("viewer", "TILE 1 20 0 0\nTILE 2 20 1 0\n")
    (_, rest) = tasks.all(() => send_sigterm(), () => send("viewer", ""))
    seen = Transcript(begun + rest)
    expect seen.complete(2) == expected and seen.answers.last() == "BYE shutdown"
  })
}

test "a shutdown waits only about three seconds for a client that doesn't read" {
  with_server(() => {
    put_scribble(2)
    _ = send_and_stall("viewer", row_requests(2))
    since = checkpoint()
    send_sigterm()
    expect since.exit_codes() == [0]
    expect 2500 <= checkpoint().at - since.at <= 4000
  })
}

// ## Edits

test "a name is 1 to 64 visible characters" {
  with_server(() => {
    for name in ["!", "~".repeat(64)] {
      expect send("a", "PUT {name} POINT (1 2)\n") == "OK added\n"
    }

    for name in ["", "x".repeat(65), "a\tb", "a\rb", "a{Char(127)}"] {
      expect send("a", "PUT {name} POINT (1 2)\nDELETE {name}\n") == "ERR bad_name\n".repeat(2)
    }
  })
}

test "of the clients that put one name at once, only one adds it" {
  with_server(() => {
    replies = simulate(only: [], () => {
      tasks.map_index(3, i => send("client-{i}", "PUT well POINT ({i} 0)\n"))
    })

    expect replies.sorted() == ["OK added\n", "OK replaced\n", "OK replaced\n"]
  })
}

test "of the clients that delete one shape at once, only one finds it" {
  with_server(() => {
    expect send("owner", "PUT well POINT (1 2)\n") == "OK added\n"
    replies = simulate(only: [], () => tasks.map_index(2, i => send("client-{i}", "DELETE well\n")))
    expect replies.sorted() == ["ERR no_such_shape\n", "OK deleted\n"]
  })
}

test "edits that arrive together share a wait for the disk, and are answered in order" {
  with_server(() => {
    set_disk_fault(:slow(1s))
    puts = "PUT well POINT (1 2)\r\n".repeat(50)
    reply = write_bytes_until(
      "a",
      puts + "DELETE gate\nPUT gate POINT (1)\nDELETE well\n",
      5s,
      reply => reply.contains("deleted"),
    )
    expect reply.bytes()
      == "OK added\n{"OK replaced\n".repeat(49)}ERR no_such_shape\nERR bad_syntax\nOK deleted\n"
  })
}

// ## Crashes and faults of the disk

test "an edit that can't be saved is refused" {
  with_server(() => {
    set_disk_fault(:full)
    expect send("a", "PUT well POINT (1 2)\nPUT gate POINT (3 4)\n") == "ERR not_saved\n".repeat(2)
    set_disk_fault(:ok)
    expect send("a", "PUT well POINT (1 2)\n") == "OK added\n"
  })
}

test "an edit that may have reached the disk isn't said to have had no effect" {
  with_server(() => {
    expect send("a", "PUT well POINT (1 2)\n") == "OK added\n"
    set_disk_fault(:error)
    expect send("a", "PUT well POINT (3 4)\n") == "ERR maybe_saved\n"
  })
}

test "whatever fails, a confirmed shape is kept" {
  with_server(() => {
    reply = simulate(() => send("before", "PUT well POINT (1 2)\n"))
    power_loss()
    start([])
    again = send("after", "PUT well POINT (1 2)\n")
    if reply.starts_with("OK") { expect again == "OK replaced\n" }
  })
}

test "whatever fails, the map has each edit that was confirmed and none that wasn't saved" {
  with_server(() => {
    expect send("first", "PUT gate POINT (1 2)\nPUT well POINT (1 2)\n") == "OK added\n".repeat(2)
    reply = simulate(() => send("before", "PUT well POINT (3 4)\nDELETE gate\n"))
    power_loss()
    start([])
    tile = Transcript(send("after", "TILE 1 20 0 0\n")).complete(1)
    expect tile.count("well ") == 1
    if reply.starts_with("OK replaced") { expect tile.contains("well POINT (3 4)\n") }
    if reply.contains("OK deleted") { expect not tile.contains("gate") }
    if reply.starts_with("ERR not_saved") { expect tile.contains("well POINT (1 2)\n") }
  })
}

test "whatever fails, a DROP is all or nothing, and a confirmed one is kept" {
  with_server(() => {
    expect send("editor", "LAYER shops 1 14 20\n") == "OK added\n"
    put_crowd("shops")
    reply = simulate(() => send("before", "DROP shops\n"))
    power_loss()
    start([])
    (whole, gone) = ("OK base 0 0 20 0 shops 1 14 20 {crowd}\n", "OK base 0 0 20 0\n")
    listing = send("after", "LAYERS\n")
    expect listing == whole or listing == gone
    if reply.starts_with("OK") { expect reply == "OK dropped {crowd}\n" and listing == gone }
    if reply.starts_with("ERR not_saved") { expect listing == whole }
    expect send("after", "LAYER shops 1 14 20\n").starts_with("OK")
    expect tile_text("20 0 0").count("\n") == if listing == whole { crowd } else { 0 }
  })
}

// ## Requests for tiles

test "a bad request for a tile is refused, and starts nothing" {
  with_server(() => {
    for request in [
      "TILE 0 0 0 0", "TILE 1 21 0 0", "TILE 1 -1 0 0", "TILE 1 1 2 0", "TILE 1 1 0 -1",
    ] {
      expect send("a", "{request}\n") == "ERR out_of_range\n"
    }

    for request in ["TILE", "TILE 1 0 0", "TILE 1 0 0 x", "CANCEL", "CANCEL 1 2"] {
      expect send("a", "{request}\n") == "ERR bad_syntax\n"
    }

    expect send("a", "TILE 1 0 0 0\nTILE 1 0 0 0\n") == "OK\nERR stale_id\nDONE 1\n"
  })
}

test "a stale id is reported only if nothing else is wrong, and a refusal uses up no id" {
  with_server(() => {
    for (request, answer) in [
      ("TILE 5 0 0 0", "OK\nDONE 5"),
      ("TILE 5 0 0 0 IN rail", "ERR no_such_layer"),
      ("TILE 5 0 0 0 IN base", "ERR stale_id"),
      ("TILE 5 0 0 0 MARGIN 513", "ERR out_of_range"),
      ("TILE 6 0 0 0 MARGIN 513 IN", "ERR bad_syntax"),
      ("TILE 6 0 0 0", "OK\nDONE 6"),
    ] {
      expect send("a", "{request}\n") == "{answer}\n"
    }
  })
}

test "large tiles are interleaved, and a small one isn't held up by them" {
  with_server(() => {
    put_scribble(2)
    seen = Transcript(send("viewer", "TILE 1 20 0 0\nTILE 2 20 1 0\nTILE 3 20 9 9\n"))
    expect seen.senders[..4] == [1, 2, 1, 2]
    expect seen.done[0] == 3
    expect seen.complete(1) == tile_text("20 0 0") and seen.complete(2) == tile_text("20 1 0")
  })
}

test "a tile that is canceled partway is never done, and the others are whole" {
  with_server(() => {
    put_scribble(2)
    begun = send_and_stall("viewer", "TILE 1 20 0 0\nTILE 2 20 1 0\n")
    seen = Transcript(begun + send("viewer", "CANCEL 1\n") + send("viewer", "CANCEL 1\nCANCEL 2\n"))
    expect seen.senders.has(1) and seen.canceled == [1] and seen.done == [2]
    expect seen.answers == ["OK", "OK", "OK", "ERR no_such_tile", "ERR no_such_tile"]
    expect seen.complete(2) == tile_text("20 1 0")
  })
}

test "a tile shows the edits that came before its request, and no others" {
  with_server(() => {
    requests = "PUT well POINT (1 2)\nTILE 1 20 0 0\nPUT well POINT (3 4)\nTILE 2 20 0 0\n"
    seen = Transcript(send("a", requests + "DELETE well\nTILE 3 20 0 0\n"))
    expect [1, 2, 3].map(id => seen.complete(id))
      == ["well POINT (1 2)\n", "well POINT (3 4)\n", ""]
  })
}

test "a shape that is moved while its tile is requested appears once" {
  with_server(() => {
    expect send("editor", "PUT well POINT (1 2)\n") == "OK added\n"
    (_, viewed) = simulate(
      only: [],
      () => tasks.all(
        () => send("editor", "PUT well POINT (8000 2)\n"),
        () => send("viewer", "TILE 1 19 0 0\n"),
      ),
    )
    expect Transcript(viewed).complete(1) is "well POINT (1 1)\n" | "well POINT (4000 1)\n"
  })
}

// ## What a tile draws

test "a line that crosses two tiles meets their edge at one point, after a restart too" {
  with_server(() => {
    expect send("editor", "PUT road LINESTRING (4000 100,4300 200)\n") == "OK added\n"
    power_loss()
    start([])
    expect send("viewer", "TILE 1 20 0 0\nTILE 2 20 1 0\nTILE 3 20 2 0\n")
      == "OK\nOK\nOK\n"
        + "DATA 1 43\nroad MULTILINESTRING ((4000 100,4096 132))\n\nDONE 1\n"
        + "DATA 2 39\nroad MULTILINESTRING ((0 132,204 200))\n\nDONE 2\n"
        + "DONE 3\n"
  })
}

test "a line or a point that is rounded onto an edge is served in the tiles on both sides" {
  with_server(() => {
    puts = "PUT road LINESTRING (100 100, 16383 900)\nPUT well POINT (16383 16383)\n"
    expect send("editor", puts) == "OK added\n".repeat(2)
    seen = Transcript(send("viewer", "TILE 1 18 0 0\nTILE 2 18 1 0\nTILE 3 18 1 1\n"))
    expect seen.complete(1) == "road MULTILINESTRING ((25 25,4096 225))\nwell POINT (4096 4096)\n"
    expect seen.complete(2) == "road MULTILINESTRING ((0 225,0 225))\nwell POINT (0 4096)\n"
    expect seen.complete(3) == "well POINT (0 0)\n"
  })
}

test "a line through a corner is in all four tiles, and keeps that corner in a margin" {
  with_server(() => {
    put("d LINESTRING (4000 4000, 4200 4200)")
    expect tiles(["20 0 0", "20 1 0", "20 0 1", "20 1 1", "20 1 0 MARGIN 64"]) == [
      "d MULTILINESTRING ((4000 4000,4096 4096))\n",
      "d MULTILINESTRING ((0 4096,0 4096))\n",
      "d MULTILINESTRING ((4096 0,4096 0))\n",
      "d MULTILINESTRING ((0 0,104 104))\n",
      "d MULTILINESTRING ((-64 4032,0 4096,64 4160))\n",
    ]
  })
}

test "a polygon that is too thin to see is left out, but a line along it isn't" {
  with_server(() => {
    put("river POLYGON ((0 100, 4000 100, 4000 103, 0 103, 0 100))")
    put("bank LINESTRING (0 100, 4000 100)")
    expect tiles(["20 0 0"]) == ["bank MULTILINESTRING ((0 100,4000 100))\n"]
  })
}

// ## Painting order

const park = "POLYGON ((3000 1000, 6000 1000, 6000 3000, 3000 3000, 3000 1000))"

// The names in each tile, in the order that they're painted.
fn painted(requests: [Str]) -> List<Text> {
  tiles(requests).map(tile => tile.lines().map(line => line.cut(' ').0).join(" "))
}

test "a park is painted before what's inside it, unless its layer comes later" {
  with_server(() => {
    shapes = [
      "park {park}",
      "lane LINESTRING (3500 1000, 4500 2500)",
      "hut POLYGON ((4050 2000, 4150 2000, 4150 2100, 4050 2100, 4050 2000))",
      "ant POINT (4000 2000)",
    ]

    for shape in if each(true, false) { shapes.sorted() } else { shapes.sorted().reversed() } {
      put(shape)
    }

    requests = ["19 0 0", "20 0 0", "20 1 0", "20 1 0 MARGIN 64"]
    expected: List<Text> = [
      "park lane hut ant", "park lane hut ant", "park lane hut", "park lane hut",
    ]
    expect painted(requests) == expected
    power_loss()
    start([])
    expect painted(requests) == expected
    expect send("a", "LAYER top 5 0 20\nPUT park IN top {park}\n") == "OK added\nOK replaced\n"
    expect painted(["19 0 0"]) == ["lane hut ant park"]
  })
}

test "a shape that grows past its neighbor by one unit is then painted first" {
  with_server(() => {
    put("park POLYGON ((100 100, 3000 100, 3000 3000, 100 3000, 100 100))")
    put("hut POLYGON ((2000 2000, 2100 2000, 2100 2100, 2000 2100, 2000 2000))")
    expect painted(["20 0 0"]) == ["park hut"]
    expect send("a", "PUT hut POLYGON ((100 100, 3001 100, 3001 3000, 100 3000, 100 100))\n")
      == "OK replaced\n"
    expect painted(["20 0 0"]) == ["hut park"]
  })
}

// ## Margins

test "a margin brings in a point from over the edge, for its own request alone" {
  with_server(() => {
    put("cafe POINT (4100 200)")
    expect tiles([
      "20 0 0", "20 0 0 MARGIN 0", "20 0 0 MARGIN 3", "20 0 0 MARGIN 4", "20 1 0 MARGIN 64",
      "20 0 0",
    ]) == ["", "", "", "cafe POINT (4100 200)\n", "cafe POINT (4 200)\n", ""]
  })
}

test "a margin goes round the corner, and is negative to the west and north" {
  with_server(() => {
    put("inn POINT (4090 4080)")
    expect tiles(["20 1 1 MARGIN 16", "20 1 1 MARGIN 15"]) == ["inn POINT (-6 -16)\n", ""]
  })
}

test "a margin has the points that are rounded into it" {
  with_server(() => {
    put("near POINT (8063 200)")
    put("far POINT (8062 200)")
    expect tiles(["19 1 0 MARGIN 64"]) == ["near POINT (-64 100)\n"]
  })
}

test "a line that is only in the margin is served, if it's large enough to see" {
  with_server(() => {
    put("lane LINESTRING (4110 100, 4300 200)")
    put("speck LINESTRING (4110 500, 4115 500)")
    expect tiles(["20 0 0 MARGIN 64"]) == ["lane MULTILINESTRING ((4110 100,4160 126))\n"]
  })
}

test "a polygon that is only in the margin is served" {
  with_server(() => {
    put("pond POLYGON ((4120 1000, 4400 1000, 4400 1200, 4120 1200, 4120 1000))")
    expect tiles(["20 0 0 MARGIN 64"])
      == ["pond POLYGON ((4160 1000,4160 1200,4120 1200,4120 1000,4160 1000))\n"]
  })
}

test "with a margin, a line keeps a point on the square's edge, and a polygon doesn't" {
  with_server(() => {
    put("field POLYGON ((4000 100, 4300 200, 4000 200, 4000 100))")
    put("fence LINESTRING (4000 100, 4300 200)")

    // Their boxes are equal, so they come by name.
    expect tiles(["20 0 0 MARGIN 64"]) == [
      "fence MULTILINESTRING ((4000 100,4096 132,4160 153))\n"
        + "field POLYGON ((4160 153,4160 200,4000 200,4000 100,4160 153))\n",
    ]
  })
}

test "a margin brings in no layer that is hidden or wasn't asked for" {
  with_server(() => {
    expect send("editor", "LAYER shops 5 20 20\n") == "OK added\n"
    put("cafe IN shops POINT (4100 200)")
    put("pin POINT (4110 20)")
    (pin, cafe) = ("pin POINT (4110 20)\n", "cafe IN shops POINT (4100 200)\n")
    expect tiles(["20 0 0 MARGIN 64", "20 0 0 MARGIN 64 IN shops", "19 0 0 MARGIN 64 IN shops"])
      == [pin + cafe, cafe, ""]
    expect send("a", "TILE 4 20 0 0 IN shops MARGIN 64\n") == "ERR no_such_layer\n"

    // At zoom 19, this one is only in the margin.
    put("inn IN shops POINT (8200 200)")
    expect tiles(["19 0 0 MARGIN 64"]) == ["pin POINT (2055 10)\n"]
  })
}

test "after IN, MARGIN is a layer's name" {
  with_server(() => {
    expect send("editor", "LAYER MARGIN 1 0 20\nLAYER 64 1 0 20\n") == "OK added\n".repeat(2)
    put("cafe IN MARGIN POINT (4100 200)")
    put("inn IN 64 POINT (1 2)")
    expect tiles(["20 0 0 IN MARGIN 64", "20 0 0  MARGIN  64  IN MARGIN"])
      == ["inn IN 64 POINT (1 2)\n", "cafe IN MARGIN POINT (4100 200)\n"]
  })
}

test "a bad margin is refused without using up its id, and the world doesn't wrap around" {
  with_server(() => {
    put("end POINT (4294967296 0)")
    long = "9".repeat(30)
    for rest in ["513", "-1", long, "-{long}", "513 IN rail"] {
      expect send("a", "TILE 1 20 0 0 MARGIN {rest}\n") == "ERR out_of_range\n"
    }

    for rest in [
      "",
      " ",
      "4",
      " 1.5",
      " 4 4",
      " 4 MARGIN 4",
      " {long} MARGIN 4",
      " IN base",
      " 4 IN",
    ] {
      expect send("a", "TILE 1 20 0 0 MARGIN{rest}\n") == "ERR bad_syntax\n"
    }

    for rest in ["20 0 MARGIN 4", "20 0 0 margin 4", "21 0 0 MARGIN x"] {
      expect send("a", "TILE 1 {rest}\n") == "ERR bad_syntax\n"
    }

    expect send("a", "TILE 1 20 0 0 MARGIN 513 IN é\n") == "ERR bad_name\n"
    seen = Transcript(send("a", "TILE 1 0 0 0 MARGIN 512\nTILE 2 1 0 0 MARGIN 512\n"))
    expect seen.complete(1) == "end POINT (4096 0)\n" and seen.complete(2) == ""
  })
}

// ## Viewports

test "a notice that comes partway cancels some tiles and puts the central one next" {
  with_server(() => {
    put_scribble(6)
    begun = send_and_stall("viewer", row_requests(6))
    text = begun + send("viewer", "VIEW 20 12288 0 24576 4096\n")
    seen = Transcript(text)
    expect seen.canceled == [1, 2, 3] and seen.done.sorted() == [4, 5, 6]
    expect text.contains("CANCELED 3\nOK\nDATA 5 ")
    for id in 4..=6 { expect seen.complete(id) == tile_text("20 {id - 1} 0") }
  })
}

test "a large central tile isn't kept waiting by the small tiles around it" {
  with_server(() => {
    // The zigzag fills three frames of tile 21, which is in the middle of the screen.
    zigzag = List.filled_by(300, i => "{20 * 4096 + 1000 + 10 * i} {1 + i % 2 * 999}")
    expect send("editor", "PUT city LINESTRING ({zigzag.join(",")})\n") == "OK added\n"
    seen = Transcript(send("viewer", row_requests(41) + "VIEW 20 0 0 {41 * 4096} 4096\n"))
    expect seen.senders == [21, 21, 21]
    expect seen.done[..7] == [20, 22, 19, 23, 18, 24, 21]
  })
}

test "tiles that are requested off the screen after a notice wait behind the others" {
  with_server(() => {
    expect send("a", "VIEW 20 4096 0 8192 4096\nTILE 1 20 0 0\nTILE 2 19 0 0\nTILE 3 20 1 0\n")
      == "OK\n".repeat(4) + "DONE 3\nDONE 2\nDONE 1\n"
  })
}

test "a notice judges a tile by its square, without its margin" {
  with_server(() => {
    requests = "TILE 1 20 0 0 MARGIN 512\nTILE 2 20 1 0 MARGIN 512\nVIEW 20 4100 0 8000 4000\n"
    expect send("a", requests) == "OK\nOK\nCANCELED 1\nOK\nDONE 2\n"
  })
}

test "a bad notice cancels nothing" {
  with_server(() => {
    notices = "VIEW 1 5 5 5 6\nVIEW 21 0 0 1 1\nVIEW 1 0 0 1 1099511627777\nVIEW 1 0 0 1\n"
    expect send("a", "TILE 1 0 0 0\n" + notices)
      == "OK\n" + "ERR out_of_range\n".repeat(3) + "ERR bad_syntax\nDONE 1\n"
  })
}

test "a screen may be larger than the world" {
  with_server(() => {
    far = 1 << 40
    expect send("a", "TILE 1 0 0 0\nVIEW 0 {-far} {-far} {far} {far}\n") == "OK\nOK\nDONE 1\n"
  })
}

test "viewers that pan differently get the same tile, while someone deletes what it shows" {
  with_server(() => {
    put_scribble(6)
    expected = tile_text("20 5 0")

    // The last tile is too far back in line to have had a turn.
    begun = ["left", "right"].map(viewer => send_and_stall(viewer, row_requests(6)))
    expect send("editor", "DELETE scribble\n") == "OK deleted\n"
    (left, right) = tasks.all(
      () => Transcript(begun[0] + send("left", "VIEW 20 0 0 20481 4096\n")),
      () => Transcript(begun[1] + send("right", "VIEW 20 20480 0 24576 4096\n")),
    )
    expect left.canceled == [] and right.canceled == [1, 2, 3, 4, 5]
    expect left.complete(6) == expected and right.complete(6) == expected
    expect expected.starts_with("scribble") and tile_text("20 5 0") == ""
  })
}

// ## Layers

test "layers are listed by order and then by name, after a restart too" {
  with_server(() => {
    expect send("a", "LAYERS\n") == "OK base 0 0 20 0\n"
    edits = "LAYER b 7 3 3\nLAYER a 1000 0 20\nLAYER Z 7 0 0\nLAYER ba 7 20 20\nPUT a POINT (1 2)\n"
    expect send("a", edits + "LAYER base 7 1 19\n") == "OK added\n".repeat(5) + "OK replaced\n"
    power_loss()
    start([])
    expect send("b", "LAYERS\n")
      == "OK Z 7 0 0 0 b 7 3 3 0 ba 7 20 20 0 base 7 1 19 1 a 1000 0 20 0\n"
  })
}

test "a bad LAYER is refused, and changes nothing" {
  with_server(() => {
    for numbers in [
      "-1 0 20",
      "1001 0 20",
      "5 -1 20",
      "5 0 21",
      "5 12 11",
      "{"9".repeat(30)} 0 20",
    ] {
      expect send("a", "LAYER base {numbers}\n") == "ERR out_of_range\n"
    }

    for rest in ["", " a", " a 5 0", " 5 0 20", " a 5 0 20 1", " a 5 0 x", " a - 0 1", "S base"] {
      expect send("a", "LAYER{rest}\n") == "ERR bad_syntax\n"
    }

    for name in ["x".repeat(65), "a\tb", "é"] {
      expect send("a", "LAYER {name} 5 0 20\n") == "ERR bad_name\n"
    }

    expect send("a", "LAYERS\n") == "OK base 0 0 20 0\n"
  })
}

test "there can be 256 layers, and they can still be changed" {
  with_server(() => {
    expect send("a", List.filled_by(256, i => "LAYER n{i} 1 0 20\n").join(""))
      == "OK added\n".repeat(255) + "ERR too_many_layers\n"

    expect send("a", "LAYER n0 2 0 20\n") == "OK replaced\n"
  })
}

test "a tile has the layers of its zoom, in painting order" {
  with_server(() => {
    put_town()
    expect send("a", "LAYERS\n") == town_listing
    seen = Transcript(send("a", "TILE 1 20 0 0\nTILE 2 19 0 0\n"))
    expect seen.complete(1) == town_tile
    expect seen.complete(2)
      == "pin POINT (5 10)\nwell IN water POINT (20 30)\n"
        + "high IN roads MULTILINESTRING ((2000 50,2150 100))\n"
  })
}

test "putting a shape in another layer moves it, and DELETE finds it there" {
  with_server(() => {
    put_town()
    expect send("a", "PUT cafe POINT (1 1)\nPUT pin IN roads POINT (2 2)\nDELETE high\nLAYERS\n")
      == "OK replaced\nOK replaced\nOK deleted\n"
        + "OK base 0 0 20 1 water 1 0 20 1 roads 5 10 20 1 shops 5 20 20 0\n"

    expect tile_text("20 0 0")
      == "cafe POINT (1 1)\nwell IN water POINT (40 60)\npin IN roads POINT (2 2)\n"
  })
}

test "a bad PUT in a layer is refused, and leaves the shape where it was" {
  with_server(() => {
    put_town()
    expect send("a", "PUT cafe IN rail POINT (1 1)\n") == "ERR no_such_layer\n"
    expect send("a", "PUT cafe IN é POINT (1 1)\n") == "ERR bad_name\n"
    for rest in [
      "IN",
      "IN ",
      "IN roads",
      "IN rail",
      "IN POINT (1 1)",
      "IN roads water POINT (1 1)",
    ] {
      expect send("a", "PUT cafe {rest}\n") == "ERR bad_syntax\n"
    }

    expect send("a", "LAYERS\n") == town_listing and tile_text("20 0 0") == town_tile
  })
}

test "a shape or a layer may be named like a word of the protocol" {
  with_server(() => {
    layers = "LAYER IN 1 0 20\nLAYER POINT 2 0 20\n"
    puts = "PUT IN IN IN POINT (1 1)\nPUT a IN POINT POINT (2 2)\nPUT POINT POINT (3 3)\n"
    expect send("a", layers + puts) == "OK added\n".repeat(5)
    expect tile_text("20 0 0")
      == "POINT POINT (3 3)\nIN IN IN POINT (1 1)\na IN POINT POINT (2 2)\n"
    expect Transcript(send("a", "TILE 1 20 0 0 IN IN\n")).complete(1) == "IN IN IN POINT (1 1)\n"
  })
}

test "a tile can be narrowed to some layers, which still keep to their zooms" {
  with_server(() => {
    put_town()
    expect Transcript(send("a", "TILE 3 20 0 0 IN shops base shops\n")).complete(3)
      == "pin POINT (10 20)\ncafe IN shops POINT (100 200)\n"

    expect send("a", "TILE 4 19 0 0 IN shops\n") == "OK\nDONE 4\n"
    expect send("a", "TILE 5 20 1 0 IN roads rail\n") == "ERR no_such_layer\n"
    expect Transcript(send("a", "TILE 5 20 1 0 IN roads\n")).complete(5)
      == "high IN roads MULTILINESTRING ((0 132,204 200))\n"
  })
}

test "a bad list of layers is refused, and doesn't use up the tile's id" {
  with_server(() => {
    for rest in ["0 IN", "0 IN  ", "0 base", "0 in base", "IN base", "0 0 IN base"] {
      expect send("a", "TILE 6 20 0 {rest}\n") == "ERR bad_syntax\n"
    }

    expect send("a", "TILE 6 20 0 0 IN rail é\n") == "ERR bad_name\n"
    expect send("a", "TILE 6 21 0 0 IN rail\n") == "ERR out_of_range\n"
    expect send("a", "TILE 6 20 0 0 IN  base \n") == "OK\nDONE 6\n"
  })
}

// ## Dropping a layer

test "a bad DROP is refused, and changes nothing" {
  with_server(() => {
    put_town()
    expect send("a", "DROP rail\nDROP cafe\n") == "ERR no_such_layer\n".repeat(2)
    expect send("a", "DROP\nDROP roads shops\n") == "ERR bad_name\n".repeat(2)
    expect send("a", "LAYERS\n") == town_listing
  })
}

test "LAYER and DROP take effect in order, spare a waiting tile and outlive the server" {
  with_server(() => {
    put_town()
    seen = Transcript(send("a", "TILE 6 20 0 0\nLAYER shops 0 19 20\nDROP water\nTILE 7 19 0 0\n"))
    expect seen.answers == ["OK", "OK replaced", "OK dropped 1", "OK"]
    expect seen.complete(6) == town_tile
    expect seen.complete(7)
      == "pin POINT (5 10)\ncafe IN shops POINT (50 100)\n"
        + "high IN roads MULTILINESTRING ((2000 50,2150 100))\n"

    expect send("a", "PUT cafe POINT (100 200)\nDELETE well\n")
      == "OK replaced\nERR no_such_shape\n"
    scenarios.kill()
    start([])
    expect send("b", "LAYERS\nDROP base\nLAYERS\n")
      == "OK base 0 0 20 2 shops 0 19 20 0 roads 5 10 20 1\nOK dropped 2\n"
        + "OK base 0 0 20 0 shops 0 19 20 0 roads 5 10 20 1\n"
  })
}

test "a shape that is put while its layer is dropped is either refused or dropped with it" {
  with_server(() => {
    expect send("owner", "LAYER shops 1 0 20\n") == "OK added\n"
    replies = simulate(only: [], () => {
      tasks.all(() => send("a", "PUT cafe IN shops POINT (1 2)\n"), () => send("b", "DROP shops\n"))
    })

    expect replies is ("OK added\n", "OK dropped 1\n") | ("ERR no_such_layer\n", "OK dropped 0\n")
    expect send("owner", "LAYER shops 1 0 20\nLAYERS\nDELETE cafe\n")
      == "OK added\nOK base 0 0 20 0 shops 1 0 20 0\nERR no_such_shape\n"
  })
}

test "while a layer is swept, nobody sees part of it, and its names can be used again" {
  with_server(() => {
    put_crowd("base")
    set_disk_fault(:slow(1s))
    (_, viewed) = tasks.all(
      () => {
        reply = write_bytes_until(
          "a",
          "DROP base\nPUT p999 POINT (3 4)\n",
          9s,
          it => it.contains("added"),
        )
        expect reply.bytes() == "OK dropped {crowd}\nOK added\n"
      },
      () => List.filled_by(12, i => {
        _ = tasks.sleep(400ms)
        Transcript(send("viewer-{i}", "LAYERS\nTILE 1 20 0 0\n"))
      }),
    )

    for seen in viewed {
      count = seen.complete(1).count("\n")
      expect count is 0 | 1 or count == crowd
      expect seen.answers == ["OK base 0 0 20 {count}", "OK"]
    }

    expect tile_text("20 0 0") == "p999 POINT (3 4)\n"
  })
}

// ## Putting when memory is short

test "LAYER and DROP work when there's no memory for a PUT" {
  with_server(() => {
    put_town()
    runtime.simulate_memory_shortage(true)
    expect send("a", "PUT inn POINT (1 2)\nLAYER rail 1 0 20\nDROP water\nDROP base\n")
      == "ERR not_saved\nOK added\nOK dropped 1\nOK dropped 1\n"

    expect send("a", "PUT inn IN water POINT (1 2)\nPUT inn IN rail POINT (1 2)\n")
      == "ERR no_such_layer\nERR not_saved\n"
  })
}

test "with nothing dropped, a PUT that has no memory is refused ahead of the tiles" {
  with_server(() => {
    runtime.simulate_memory_shortage(true)
    expect send("a", "TILE 1 0 0 0\nPUT inn POINT (1 2)\nCANCEL 1\n")
      == "OK\nERR not_saved\nCANCELED 1\nOK\n"
  })
}

test "a tile is finished while its connection's PUT waits for dropped shapes' memory" {
  with_server(() => {
    put_town()
    runtime.simulate_memory_shortage(true)
    expect send("a", "TILE 1 20 9 9\nDROP base\nPUT inn POINT (1 2)\nDELETE inn\n")
      == "OK\nOK dropped 1\nDONE 1\nERR not_saved\nERR no_such_shape\n"
  })
}

// Here the memory stays short, so the PUT is refused in the end.
test "no PUT is refused while its own tiles keep dropped shapes, however long they take" {
  with_server(() => {
    put_scribble(3)
    expected = tile_text("20 2 0")
    runtime.simulate_memory_shortage(true)
    (is_own_drop, pause) = (each(true, false), each(0s, 20s))
    rest = "PUT inn POINT (1 2)\nCANCEL 3\n"
    var text =
      send_and_stall("a", row_requests(3) + if is_own_drop { "DROP base\n{rest}" } else { "" })
    if not is_own_drop {
      expect send("b", "DROP base\n") == "OK dropped 1\n"
      text += send_and_stall("a", rest)
    }

    scenarios.wait(pause)
    text += send("a", "")
    expect text.ends_with("ERR not_saved\nERR no_such_tile\n")
    seen = Transcript(text)
    expect seen.done.sorted() == [1, 2, 3] and seen.complete(3) == expected
  })
}

// A large tile can leave the sweeper far behind.
test "a PUT waits for as long as dropped shapes are being swept" {
  with_server(() => {
    put_crowd("base")
    runtime.simulate_memory_shortage(true)
    set_disk_fault(:slow(3s))
    begun = send_and_stall("a", "DROP base\nPUT inn POINT (1 2)\n")
    scenarios.wait(9s)
    runtime.simulate_memory_shortage(false)
    set_disk_fault(:ok)
    rest = write_bytes_until("a", "", 20s, reply => reply.contains("added")).bytes().utf8_lossy()
    expect begun + rest == "OK dropped {crowd}\nOK added\n"
  })
}

// ## Deleting when memory is short

test "a DELETE that has no memory is refused only while some tile is unfinished" {
  with_server(() => {
    put_scribble(2)
    put("well POINT (1 9000)")
    put("gate POINT (2 9000)")
    for viewer in ["left", "right"] { _ = send_and_stall(viewer, row_requests(2)) }
    expect send("editor", "DELETE gate\n") == "OK deleted\n"
    runtime.simulate_memory_shortage(true)
    ending = each("", "CANCEL 1\nCANCEL 2\n", "VIEW 0 0 0 1 1\n", "HELLO\n", "close")
    for viewer in ["left", "right"] {
      expect send("editor", "DELETE well\nDELETE gate\nLAYER base 0 0 20\nLAYERS\n")
        == "ERR not_saved\nERR no_such_shape\nOK replaced\nOK base 0 0 20 2\n"
      if ending == "close" { scenarios.close(viewer) } else { _ = send(viewer, ending) }
    }

    expect send("editor", "DELETE well\n") == "OK deleted\n"
  })
}

test "a DELETE that has no memory waits for its own connection's tiles" {
  with_server(() => {
    put_scribble(2)
    expected = tile_text("20 1 0")
    runtime.simulate_memory_shortage(true)
    text = send("a", row_requests(2) + "DELETE scribble\nLAYERS\n")
    expect text.ends_with("OK deleted\nOK base 0 0 20 0\n")
    expect Transcript(text).complete(2) == expected
  })
}

test "editors that delete at once, with little memory, get their answers in order" {
  with_server(() => {
    put_crowd("base")
    runtime.simulate_memory_shortage(true)
    replies = tasks.map_index(2, half => {
      send(
        "editor-{half}",
        List.filled_by(crowd / 2, i => "DELETE p{2 * i + half}\n".repeat(2)).join(""),
      )
    })

    expect replies.all(reply => reply == "OK deleted\nERR no_such_shape\n".repeat(crowd / 2))
  })
}
