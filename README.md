# melody
This package lets students see the rise and fall of a teacher's recitation on an inexpensive phone. The teacher's app turns a pitch tracker's output into a *guide* of a few bytes a second. The student's app draws that guide in the student's own vocal range, with the teacher's breaths and phrase marks. It judges nothing.

## From frequencies to a picture
A pitch tracker reports a frequency for each *frame* of a recording, such as every 10 ms. A *track* has those as pitches in whole cents, which are hundredths of a semitone, so that 6900 is 440 Hz. It also has a *mark* at each frame where the teacher begins a phrase.

A guide divides the voice into *pieces*. Each is a level *hold*, a straight *glide* or a regular *waver*, and stays within the *tolerance* of the teacher's pitch. A run of frames with no voice is a *silence*. That's a *breath* if the teacher breathes there, and otherwise it's a *gap*, such as a voiceless consonant.

In your project, run `stet add DIR school/melody`, where DIR is this folder. Then run this program with `stet run`:

```stet
import school/melody { Breathing, Track, View }

fn main() {
  // The teacher sings a note, breathes, and sings a higher one. A frame with no voice is 0.
  hertz = List.filled(80, 146.8) + List.filled(40, 0.0) + List.filled(120, 164.8)
  heard = Track.from_hertz(frame_micros: 10_000, hertz, marks: [0, 120])

  // One misheard frame can hide a breath, so clear away any voice that's too short to be a note.
  track = heard.cleared(shortest_note_ms: 30)
  guide = melody.encode(track, tolerance: 25, breathing: Breathing { shortest_ms: 250 })
  Console.print("The guide has {guide.size} bytes.")

  // The student's phone needs only the guide, and moves the melody to a voice around 330 Hz.
  voice = melody.pitch_of(330.0) else panic("330 Hz is a pitch")
  outline = melody.decode(guide).centered_on(voice)
  picture = View.of(outline, width: 240, height: 100).draw(outline)
  for stroke in picture.strokes {
    Console.print("Draw a line through {stroke.points.map(point => (point.x, point.y))}.")
  }

  for band in picture.breaths {
    Console.print("Shade a breath from x = {band.left} to {band.right}.")
  }

  Console.print("Mark the phrases at x = {picture.marks}.")
}
```

It prints:

```
The guide has 15 bytes.
Draw a line through [(0, 75), (79, 75)].
Draw a line through [(120, 24), (239, 24)].
Shade a breath from x = 80 to 120.
Mark the phrases at x = [0, 120].
```

The origin is at the top left, so the higher note has the smaller y. A picture also has `bridges`, which are lines across its gaps, and whose ends may be off the screen. Draw the lines with round caps, since a lone voiced frame is a line of no length.

## Before you rely on it
- A tolerance of 25 cents is a good start, but **use 15 where quarter tones matter.** A step of up to twice the tolerance can vanish or become a slide: at 25, a second at 5670 and a second at 5720 become one hold of 5695. Going to 15 can double a guide's size, though our made-up recitation only goes from 5.4 to 7.4 bytes a second.
- The tolerance is counted from whole cents, so a guide may be half a cent further from a frequency.
- **Remove a tracker's octave errors first,** since the package follows the track faithfully.
- A track that keeps losing the voice makes a much larger guide, since every silence is stored and ends a piece. One such track took 43 bytes a second, where cleaner tracks of the same voice took under 9.
- A guide has no checksum, so a damaged one may decode to another melody.
- **Limit the size of a guide from a stranger before you decode it.** An hour's recitation is 19 KB, and a crafted megabyte can take 300 MB or 0.8 s to decode and draw, or to cut.
- A guide with gaps is version 2 of [the format](FORMAT.md), which an app that reads only version 1 refuses. Any other guide is version 1.
- A number outside its range panics in your own code, so check what a user gives you. A tolerance is from 0 to 1200 cents, a shortest breath or note from 0 to 60,000 ms, a frame from 1 to 1,000,000 microseconds, and a screen from 1 to 2^20 pixels each way. A view needs `0 <= start < end`.
- No real recording has been tried.

## Doing more
`Track.from_hertz` takes zero, a negative number or NaN for a frame with no voice, and refuses any other frequency outside 8.2 Hz to 33 kHz. You can also build a `Track` from pitches. Its marks can be in any order, from frame 0 to the track's end.

`decode` refuses bytes that are cut short or impossible. It returns an `Outline`, whose `segments` are the pieces and silences, and whose `marks` are sorted. `outline.pitch_at(frame)` returns a frame's pitch, or none in a silence, and `outline.transposed(cents)` moves the melody by an interval.

`View.of` fits the whole passage on the screen, with a `margin` of 100 cents above and below its `range`. Change the view's `start` and `end` to scroll or zoom, and place a cursor with `view.x(frame)` and `view.y(pitch)`.

### Clearing a track
If a tracker mishears one frame in a breath, it leaves two shorter silences, and both may become gaps. `encode` never clears a track, so call `track.cleared` first. A run of voiced frames becomes unvoiced if it lasts less than the shortest note and has an unvoiced frame on each side, so a run at either end of the track stays. **A true note that's so short goes too.** Marks keep their frames.

### Choosing the breaths
A silence is a breath if it lasts at least `Breathing`'s `shortest_ms`, and otherwise it's a gap. The lists `breaths` and `gaps` overrule that. They name a silence of the cleared track by any of its frames, in any order. A silence at either end of the track is always a breath, and so is every silence if you give `encode` no `breathing`.

`encode` fails with `:misnamed(frame, problem)` for the lowest named frame that's voiced, outside the track, in a silence named both ways, or in an end silence named as a gap.

### Practicing a stretch
A *stretch* runs from one breath to the next, or to an end of the passage. It has the frames `start..end`, which leaves out `end`, and its own `range`. `outline.stretches()` lists them, and `outline.stretch_at(frame)` returns the one that has a frame, or none in a breath or outside the passage. `View.of_stretch(stretch, width, height)` fits just that stretch on the screen, with the same margin as `View.of`.

A teacher often taps a mark while breathing in. So a stretch's first column also has the marks in the breath before it, except one at the very end of the previous stretch, which stays with that stretch. Those early marks show at any zoom, but only while the view begins at the stretch's start.

### Cutting a part
A *part* is a guide that's cut from another. `cut(guide, start_ms, end_ms)` takes the frames that overlap a time, and `cut_frames(guide, start, end)` takes those in `start..end`. An end beyond the passage means the passage's end. Each returns a `Part`, with its own `guide` and the frames `start..end` of the whole guide that it has. That guide counts its frames from 0, and has the marks on them and any at its very end. A cut fails as `decode` does for a damaged guide, or with `:negative_start`, `:start_not_before_end` or `:start_outside`.

**Cut the recording by the part's `start` and `end`, and not by the times that you gave.** A part never changes a pitch or adds a breath, so it may have more frames than were asked for:

| An edge inside | What happens to it |
|-|-|
| A breath or a hold | It stays. |
| A glide | It moves out, if it has to, until what's left can be stored as one piece with exactly the same pitches. At worst, that's the whole glide. |
| A waver | A start moves out in the same way. An end stays. |
| A gap | It moves out to take in the voiced frame beyond the gap, and then as it would for that frame's piece. |

At a tolerance of 0 or 1, only a gap moves an edge of a guide that `encode` wrote. At 25, parts cut at random from the made-up recitation grew by 6 frames on average, and by 95 at most. A part isn't searched afresh for the fewest bits.

**Times drift if the tracker's true step isn't a whole number of microseconds.** If you round it to the nearest, the error is up to 0.18 s an hour for frames of about 10 ms, and 0.36 s for frames of about 5 ms. For example, 256 samples at 48 kHz are 5,333.3 microseconds. Given as 5,333, they make a cut that's an hour in start 0.2 s late, and a step that's rounded up makes it early. With such a tracker, cut by frames, and use the true step to turn the part's `start` and `end` back into times too:

    start = start_ms * sample_rate / (1000 * step_samples)
    end = (end_ms * sample_rate).ceil_div(1000 * step_samples)
    part = melody.cut_frames(guide, start, end)

## The demo
The demo draws a made-up recitation as an SVG file. To draw your own, pass it a file that has a frequency for every 10 ms, with 0, `nan` or `-nan` where there's no voice and a `|` before each phrase:

    stet build demo/main.stet -o tmp/demo
    tmp/demo > tmp/guide.svg
    echo "| 220 221 219 0 nan | 247 247" > tmp/track.txt
    tmp/demo tmp/track.txt > tmp/guide.svg

It clears the track with a shortest note of 30 ms. A silence of under 250 ms between two notes is a gap, and gets a dotted bridge.

The demo refuses a file that looks like times and frequencies, and draws nothing, so pass just the column of frequencies. Leaving blank lines aside, such a file has three or more lines, each with exactly two numbers, and the first numbers rise strictly from line to line. The second may be `nan` or `-nan`. A `|` isn't a number, and a line that has only a `|` isn't blank.

## Size and speed
`encode` chooses among *candidate* pieces, whose pitches and depths are rounded to steps of about two thirds of the tolerance. A candidate stays within the tolerance, has no unvoiced frame and lasts at most 1,024 frames. A glide has at least two frames. A waver is a sine wave of at least two cycles, each of at least four frames. It's from 2 to 9.75 Hz in quarters of a hertz, is 2 to 17 steps deep, and begins at any eighth of a cycle. A piece's pitch is stored as a jump from the piece before, so the search finds the fewest bits for the whole track at once, even across silences.

bench/main.stet measured these on one core of a server, for an hour at 100 frames a second:

| Track | Tolerance in cents | Bytes a second | Time to encode |
|-|-:|-:|-:|
| The made-up recitation | 10 | 12.2 | 0.9 s |
| The made-up recitation | 25 | 5.4 | 1.1 s |
| The made-up recitation | 50 | 4.2 | 1.6 s |
| Random pitches | 25 | 191 | 1.4 s |
| One unbroken note, the slowest case that was found | 25 | 0.2 | 18 s |

The hour's recitation decodes in under a millisecond, and ten seconds of it are turned into lines in about 0.1 ms. Cutting half a minute out of it takes 0.3 ms.

## What is proved
These hold for every input. `stet prove --list-claims` lists the claims in full.
- **A guide is faithful.** It has every voiced frame within the tolerance, every silence and mark at its exact frame, and no piece across a silence. `encode` also checks that on every call. It refuses only a mark outside the track, a misnamed frame, or over 2^32 frames or marks.
- **It's as short as the candidate pieces allow.**
- **Its breaths are the teacher's.** Each silence, however long, is one breath or one gap, as the teacher chose. Other choices would change no pitch, piece or mark, and would save at most a bit for each silence, rounded up to a byte. `cleared` removes just the runs described above.
- **It reads back.** `decode` accepts exactly the bytes that src/layout.stet describes.
- **It's the same in any vocal range.** A move shifts every pitch alike, and fails only if the melody's range would leave 0 to 14,400 cents. A view that's made afresh gives the same picture.
- **A picture shows just what's in view,** with a line for each piece, a band for each breath, a bridge for each gap and a column for each mark, besides a stretch's early marks. A line's points are the outline's pitches, and a bridge joins the frames on its gap's two sides.
- **A waver has a point in every column that has one of its frames.** If it has at most 1,024 frames, as all that `encode` writes do, it goes as high and as low there as they do.
- **The stretches miss nothing.** Every frame outside a breath is in exactly one, and none is empty. Every mark up to the last one's very end is in exactly one's picture.
- **A part has the guide's own pitches, breaths, gaps and marks,** at every frame of the passage that was asked for. An edge moves only where the table allows, by at most a gap and one piece, which from `encode` can be about 10 s. The two cuts agree, and asking for the whole passage gives back the guide's own bytes, unless it's empty.
- **The main calls never panic, and always finish,** however damaged a guide is. They are `cleared`, `encode`, `decode`, `draw` and both cuts.

The proofs don't limit how long a call takes, or cover running out of memory. They take a frame's pitch to be what `pitch_at` returns, and src/layout.stet shares its field widths, kind codes and pitch steps with the code. A picture is proved as far as its points, and the lines between them are the canvas's job.

## What is only tested
- All that the demo does is only tested, including its refusal of times and frequencies. So are the words of the package's refusals.
- The bytes, and the curves of glides and wavers, are as FORMAT.md says. They're compared with guides worked by hand, and with a slow model that was written from that page. A guide that's cut short is refused.
- Where several pieces lead to equally few bits, each is chosen in turn for the least mean square error.
- A waver of over 1,024 frames also goes as high and as low in each column as its frames do. But a column with over 1,024 of them may miss its crest or trough, and in a crafted guide may look flat.
- A part grows by no more frames than it has to, and a piece that isn't cut keeps its shape. A plain search finds the same frames for 2,000 made-up parts.
- Frequencies become the right cents, and only those out of range are refused.
- A piece's range is no wider than its ends, or its crest and trough.
- The made-up recitation takes at most 6 bytes a second at 25 cents.

## Where things are
Start with melody.stet, which has the public types and functions, and what each function promises. NOTES.md has the rules that a change has to keep.

| To find | Look in |
|-|-|
| Tracks, and making a guide | src/track.stet, breathing.stet and encoding.stet, with the search in division.stet and candidates.stet |
| A guide's bytes | src/format.stet and stream.stet, which are proved against layout.stet |
| A decoded guide | src/outline.stet, segment.stet and stretches.stet |
| Pictures | src/drawing.stet and sampling.stet |
| Parts | src/cutting.stet, timing.stet and trimming.stet |
| The theorems about guides and pictures, and the steps of the proofs | src/theorems/ and src/proofs/ |

A module's own tests are in the .tests file beside it. Those that span modules are in tests/, by subject, with the slow models and the shared samples. `stet test` runs both kinds. The folder test/ is where Stet looks for scripts, which only `stet test --scripts` runs, and four of ours take an hour's recitation through the package. src/layout.stet, the specs and the slow models repeat the code on purpose, so keep each apart from the code that it checks.

An app that adds the package searches for its proofs again, so each has to be quick to find. test/short_proofs.sh fails if `stet prove` has had to save one. slow/add_to_an_app.sh adds the package to new apps and runs this page's example. It takes minutes, so run it by hand after you change the code or a proof.
