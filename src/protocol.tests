fn refusal_of(request: Str) -> Refusal? {
  _ = parse(request) catch reason { return reason }
  none
}

// Four nines are too many for any of these places, and nineteen don't fit in 64 bits.
test "a setting that is too large gets the same refusal, however long it is" {
  marks = ["", "+", "-", ".", "x"]
  (sign, tail) = ("{marks[each(0..5)]}{marks[each(0..5)]}", marks[each(0..5)])
  is_whole = sign is "" | "+" | "-" and tail == ""
  expected: Refusal = if is_whole { :out_of_range } else { :bad_syntax }
  for length in 4..=40 {
    word = "{sign}{"9".repeat(length)}{tail}"
    for request in [
      "TILE 1 20 0 0 MARGIN {word}",
      "LAYER x {word} 0 20",
      "LAYER x 1 {word} 20",
      "LAYER x 1 0 {word}",
    ] {
      expect refusal_of(request) == expected
    }
  }
}

test "a plus sign is allowed once before a margin, and doesn't excuse a long zoom" {
  for rest in ["20 0 0 MARGIN ++4", "20 0 0 MARGIN +", "+99999999999999999999 0 0"] {
    expect refusal_of("TILE 1 {rest}") == :bad_syntax
  }

  expect parse("TILE 1 20 0 0 MARGIN +4") is :tile(1, Tile { margin: 4, .. }, :every_layer)
}

test "a tile's bad syntax comes before a bad name, and that before a number out of range" {
  long = "9".repeat(30)
  margin = each("4", "513", long, "x", "4 4", "{long} 4", "")
  (zoom, layer) = (each(20, 21), each("base", "é"))
  expected: Refusal? = if not ["4", "513", long].has(margin) {
    :bad_syntax
  } else if layer == "é" {
    :bad_name
  } else if zoom == 21 or margin != "4" {
    :out_of_range
  } else {
    none
  }

  expect refusal_of("TILE 1 {zoom} 0 0 MARGIN {margin} IN {layer}") == expected
}
