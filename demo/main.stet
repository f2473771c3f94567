// Encodes a recitation as a teacher's app would, and prints the SVG picture that a student would
// see.
//
// With no argument it makes one up. Otherwise it reads a file that has a frequency in hertz for
// each 10 ms, with 0, nan or -nan where there's no voice, and a | before the first frame of each
// phrase.

import io
import markup
import melody { Breathing, Outline, Shape, Track, View }
import ./recitation

const tolerance = 25
const shortest_note_ms = 30
const breathing = Breathing { shortest_ms: 250 }

// A student whose voice is centered on 330 Hz.
const student_middle = 6400

data NotANumber { word: Text }

NotANumber is Shown {
  fn text(self) -> Text { "{@word} isn't a frequency or a |" }
}

data TimesAndFrequencies {}

TimesAndFrequencies is Shown {
  fn text(self) -> Text {
    "the file looks like times and frequencies; give just a frequency for every 10 ms"
  }
}

fn main() -> u8 {
  track = match Env.args() {
    [] => recitation.make_up(seconds: 10, seed: 1)
    [path] => parse_track(io.read_text("{path}"))
    else => {
      Log.line("usage: demo [FILE] > guide.svg")
      return 2
    }
  }

  guide = melody.encode(track.cleared(shortest_note_ms), tolerance, breathing)
  Log.line("{F64(track.pitches.size) / 100.0} seconds in {guide.size} bytes")

  // The guide is all that has to reach the student's phone.
  outline = melody.decode(guide).centered_on(student_middle)
  Console.print(svg(outline).xml())
  0
}

fn parse_track(text: Str) -> Track {
  if has_times_and_frequencies(text) { fail TimesAndFrequencies {} }

  var hertz = List<F64>(), marks = List<Int>()
  for word in text.words() {
    if word == "|" {
      marks.push(hertz.size)
    } else {
      hertz.push(parse_hertz(word) else fail NotANumber { word })
    }
  }

  Track.from_hertz(10_000, hertz, marks)
}

fn parse_hertz(word: Str) -> F64? {
  if word.trim_prefix("-").equals_no_case_ascii("nan") { 0.0 } else { word.to_float() }
}

// Many trackers write a time before each frequency, and those times would be drawn as pitches.
fn has_times_and_frequencies(text: Str) -> Bool {
  var times = List<F64>()
  for line in text.lines() {
    if line.is_blank() { continue }
    [time, frequency] = line.words().filter(word => word != "|") else return false
    if parse_hertz(frequency) is none { return false }
    times.push(time.to_float() else return false)
  }

  times.size >= 3 and every i in 1..times.size { times[i - 1] < times[i] }
}

table color(shape: Shape) -> Str {
  :breath   => "#e3edf2"
  :gap      => "#64748b"
  :hold(_)  => "#14532d"
  :glide(_) => "#d97706"
  :waver(_) => "#2563eb"
}

fn svg(outline: Outline) -> Html {
  view = View.of(outline, width: 1200, height: 320)
  picture = view.draw(outline)
  var elements = List<Html>()
  for band in picture.breaths {
    elements.push(
      "<rect x='{band.left}' width='{band.right - band.left}' height='{view.height}' fill='{color(:breath)}'/>"
    )
  }

  for x in picture.marks {
    elements.push("<rect x='{x}' width='2' height='{view.height}' fill='#9f1239'/>")
  }

  for bridge in picture.bridges {
    points = "{bridge.from.x},{bridge.from.y} {bridge.to.x},{bridge.to.y}"
    elements.push("<polyline points='{points}' stroke='{color(:gap)}' stroke-dasharray='1 6'/>")
  }

  for stroke in picture.strokes {
    points = stroke.points.map(point => "{point.x},{point.y}").join(" ")
    elements.push("<polyline points='{points}' fill='none' stroke='{color(stroke.shape)}'/>")
  }

  """
    <svg xmlns='http://www.w3.org/2000/svg' width='{view.width}' height='{view.height}'>
    <rect width='{view.width}' height='{view.height}' fill='white'/>
    <g stroke-width='3' stroke-linecap='round' stroke-linejoin='round'>{elements}</g>
    </svg>
    """
}
