import random
import server/scenarios { CommandResult, run_command }

test "a file has frequencies and marks" {
  track = parse_track("0\n| 220\n440.0\n0 |\n")
  expect track.pitches == [none, 5700, 6900, none] and track.marks == [1, 4]
  expect parse_track("220 high") fails NotANumber { word: "high" }
}

test "nan is a frame with no voice, in capitals or not" {
  expect parse_track("220 nan NaN NAN nAn").pitches == [5700, none, none, none, none]
  expect parse_track("nano") fails NotANumber { word: "nano" }
}

test "-nan is a frame with no voice, in capitals or not" {
  expect parse_track("220 -nan -NaN -NAN").pitches == [5700, none, none, none]
  expect parse_track("--nan") fails NotANumber { word: "--nan" }
}

test "a silence of under 250 ms is a dotted bridge, and a longer one is a band" {
  (frames, is_breath) = each((24, false), (25, true))
  track = parse_track("220 " + "nan ".repeat(frames) + "247")
  picture = svg(melody.decode(melody.encode(track, tolerance, breathing))).xml()
  expect picture.contains(color(:breath)) == is_breath
  expect picture.contains("stroke-dasharray") != is_breath
}

test "a made-up recitation takes a few bytes a second, and its picture has breaths and every kind of piece" {
  track = recitation.make_up(seconds: 10, seed: 1)
  guide = melody.encode(track, tolerance, breathing)
  expect guide.size * 100 < 7 * track.pitches.size

  picture = svg(melody.decode(guide)).xml()
  expect ["#e3edf2", "#14532d", "#d97706", "#2563eb"].all(paint => picture.contains(paint))
}

// Runs the demo with a file named `track`, which has this text.
fn run_demo(text: Str, arguments: Str = "track") -> CommandResult {
  var ended = CommandResult {}
  scenarios.run(main, autostart: false, files: [("track", text)], () => {
    ended = run_command(arguments)
  })

  ended
}

test "two files get the usage, and no picture" with scenarios {
  expect run_demo("220", arguments: "track track")
    == CommandResult { exit_code: 2, stderr: "usage: demo [FILE] > guide.svg\n" }
}

test "an empty file is a picture with no line, band or mark" with scenarios {
  ended = run_demo("")
  expect ended.exit_code == 0 and ended.stdout.starts_with("<svg")

  // The one rectangle is the background.
  expect ended.stdout.count("<rect") == 1 and not ended.stdout.contains("<polyline")
}

test "a frequency that no voice has is refused, with its frame" with scenarios {
  ended = run_demo("220 5")
  expect ended.exit_code == 1 and ended.stdout == ""
  expect ended.stderr.contains("the pitch at frame 1 isn't between 8.2 Hz and 33 kHz")
}

test "a stray frame doesn't hide a breath" with scenarios {
  breath = "0\n".repeat(20) + "220\n" + "0\n".repeat(20)
  picture = run_demo("220\n".repeat(100) + breath + "247\n".repeat(100)).stdout
  expect picture.count(color(:breath)) == 1 and not picture.contains("stroke-dasharray")
}

test "a picture is of what was sung, whatever blips were heard in its silences" (seed: u32)
    with scenarios {
  var rng = random.new(seed), sung = List<F64>(), heard = List<F64>()
  for _ in 0..rng.between(1, 5) {
    note = List.filled(rng.between(3, 12), F64(rng.between(200, 300)))
    silence = List.filled(rng.between(1, 60), 0.0)

    // A blip has one or two frames, at any pitch.
    var misheard = copy silence
    for at in 1..silence.size - 2 by 3 {
      for frame in at..at + rng.below(3) { misheard[frame] = F64(rng.between(60, 900)) }
    }

    sung.append(note + silence)
    heard.append(note + misheard)
  }

  guide = melody.encode(Track.from_hertz(10_000, sung), tolerance, breathing)
  picture = svg(melody.decode(guide).centered_on(student_middle)).xml()
  expect run_demo(heard.map(hertz => "{hertz}").join("\n")).stdout == "{picture}\n"
}

fn is_refused_as_times(ended: CommandResult) -> Bool {
  ended.exit_code == 1
    and ended.stdout == ""
    and ended.stderr.contains("looks like times and frequencies")
}

test "a file of times and frequencies is refused as that" with scenarios {
  long = List.filled_by(300, frame => "{(60.0 + F64(frame) / 100.0).to_fixed(2)} 220.0\n").join("")
  text = each(long, "60.00 220.0\n60.01 nan\n60.02 220.0\n", "0.00 220.0\n0.01 nan\n0.02 220.0\n")
  expect is_refused_as_times(run_demo(text))
}

test "two frequencies to a line are drawn if there are two lines, or the first don't rise"
    with scenarios {
  ended = run_demo(each("220 221\n222 223\n", "220 220\n221 221\n221 220\n"))
  expect ended.exit_code == 0 and ended.stdout.contains("<polyline")
}

// Makes up a tracker's rows, each with a time and a frequency.
fn made_up_rows(edit rng: random.Rng, first_second: Int) -> List<List<Text>> {
  var rows = List<List<Text>>(), ms = 1000 * first_second
  for _ in 0..rng.between(3, 8) {
    hertz = ["220", "246.94", "2.2e2", "0", "-1", "nan", "-nan", "NaN"][rng.below(8)]
    rows.push(["{F64(ms) / 1000.0}", hertz])
    ms += rng.between(1, 600)
  }

  rows
}

// Lays rows out with any spaces, line endings and blank lines.
fn file_of(rows: [List<Text>], edit rng: random.Rng) -> Text {
  var text = ""
  for row in rows {
    text.add(["", " ", "\n", " \t\r\n"][rng.below(4)])
    text.add(row.join([" ", "\t", "   "][rng.below(3)]))
    text.add(["\n", "\r\n", " \n"][rng.below(3)])
  }

  text
}

test "a tracker's two columns are refused, whatever their times and layout" (seed: u32)
    with scenarios {
  var rng = random.new(seed)
  var rows = made_up_rows(edit rng, first_second: [-1, 0, 9, 99, 3600, 40_000][rng.below(6)])
  if rng.chance(0.3) { rows[1].insert(0, "|") }
  expect is_refused_as_times(run_demo(file_of(rows, edit rng)))
}

test "a file that differs from two such columns in any one way is drawn" (seed: u32)
    with scenarios {
  var rng = random.new(seed)
  var rows = made_up_rows(edit rng, first_second: 60)
  at = rng.below(rows.size)
  later = rng.between(1, rows.size - 1)
  match rng.below(7) {
    0 => rows.truncate(rng.below(3))
    1 => rows[at].truncate(1)
    2 => rows[at].push("220")
    3 => rows[at][0] = "nan"
    4 => rows[later][0] = rows[later - 1][0]
    5 => rows.swap(later - 1, later)
    else => rows.insert(at, ["|"])
  }

  ended = run_demo(file_of(rows, edit rng))
  expect ended.exit_code == 0 and ended.stdout.starts_with("<svg")
}
