test "a file has frequencies and marks" {
  track = parse_track("0\n| 220\n440.0\n0 |\n")
  expect track.pitches == [none, 5700, 6900, none] and track.marks == [1, 4]
  expect parse_track("220 high") fails NotANumber { word: "high" }
}

test "a made-up recitation takes a few bytes a second, and its picture has every kind of segment" {
  track = recitation.make_up(seconds: 10, seed: 1)
  guide = melody.encode(track, tolerance)
  expect guide.size * 100 < 7 * track.pitches.size

  picture = svg(melody.decode(guide)).xml()
  expect ["#e3edf2", "#14532d", "#d97706", "#2563eb"].all(paint => picture.contains(paint))
}
