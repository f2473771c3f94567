# melody
Stores a voice's pitch contour as holds, glides and wavers, small enough to send to students as a practice guide. It keeps the teacher's breaths and phrase marks, draws the melody in any vocal range, whole or one breath at a time, and judges nothing. A teacher can also cut out a few lines as a guide of their own.

Add it with `stet add DIR school/melody`, where DIR is this folder.

```stet
import school/melody { Breathing, Track, View }

fn main() {
  // The teacher's side: a frequency for every 10 ms, with 0 where there's no voice.
  hertz = List.filled(80, 146.8) + List.filled(40, 0.0) + List.filled(120, 160.1)
  heard = Track.from_hertz(frame_micros: 10_000, hertz, marks: [0, 120])

  // One misheard frame can hide a breath, so clear away any voice that's too short to be a note.
  track = heard.cleared(shortest_note_ms: 30)
  guide = melody.encode(track, tolerance: 25, breathing: Breathing { shortest_ms: 250 })
  Console.print("{guide.size} bytes")

  // Just this week's lines, as a guide of their own.
  part = melody.cut(guide, start_ms: 1000, end_ms: 2400)
  Console.print("{part.guide.size} bytes; cut the recording at frames {part.start} and {part.end}")

  // The student's side: the same melody around 330 Hz, as lines for a screen.
  voice = melody.pitch_of(330.0) else panic("330 Hz is a pitch")
  outline = melody.decode(guide).centered_on(voice)
  picture = View.of(outline, width: 720, height: 360).draw(outline)
  Console.print("{picture.strokes.size} strokes, and phrases at x = {picture.marks}")

  // One breath at a time.
  for stretch in outline.stretches() {
    lines = View.of_stretch(stretch, width: 720, height: 360).draw(outline)
    Console.print("from frame {stretch.start}, with {lines.bridges.size} gaps")
  }
}
```

Pitches are whole cents, which are hundredths of a semitone, and 6900 is 440 Hz. The tolerance is counted from those whole cents, so a guide may be half a cent further from a frequency.

A tolerance of 25 cents is a good start, but **use 15 where quarter tones matter.** A step of up to twice the tolerance can vanish or become a slide: at 25, a second at 5670 and a second at 5720 become one hold of 5695. Going to 15 can double a guide's size, though the made-up recitation below only goes from 5.4 to 7.4 bytes a second.

The package follows the track faithfully, so remove a tracker's octave errors first. A track that keeps losing the voice makes a much larger guide, since every silence is stored and ends a piece. One such took 43 bytes a second, where cleaner tracks of the same voice took under 9.

| Call | What it does |
|-|-|
| `Track.from_hertz(frame_micros, hertz, marks)` | Rounds frequencies to cents. Zero, a negative number or NaN is a frame with no voice, and any other frequency outside 8.2 Hz to 33 kHz is refused. You can also build a `Track` from pitches. |
| `track.cleared(shortest_note_ms)` | Returns the track without its stray voiced frames. See [Clearing a track](#clearing-a-track). |
| `encode(track, tolerance, breathing)` | Returns the guide's bytes ([FORMAT.md](FORMAT.md)). Marks can be in any order, from frame 0 to the track's end. Without `breathing`, every silence is a breath. |
| `decode(guide)` | Returns an `Outline`, with its `segments` and sorted `marks`. It refuses bytes that are cut short or impossible, but there's no checksum, so a damaged guide may decode to another melody. |
| `cut(guide, start_ms, end_ms)` | Returns a `Part`, with its own `guide` and the frames `start..end` of the whole guide that it has. |
| `cut_frames(guide, start, end)` | Does the same for the frames from `start` up to `end`, which isn't included. |
| `outline.pitch_at(frame)` | Returns the pitch at a frame, or none in a breath or a gap. |
| `outline.stretches()` | Lists the stretches from one breath to the next, each with its frames `start..end` and its own `range`. |
| `outline.stretch_at(frame)` | Returns the stretch that has a frame, or none in a breath or outside the passage. |
| `outline.transposed(cents)`, `outline.centered_on(pitch)` | Move the melody to another vocal range. |
| `View.of(outline, width, height)` | Fits the whole passage on a screen, with a `margin` of 100 cents above and below its `range`. Change its `start` and `end` to scroll or zoom. |
| `View.of_stretch(stretch, width, height)` | Fits just one stretch and its own range, with the same margin. Shown from its start, its first column also has each mark that's before it and beyond the very end of the stretch before. |
| `view.draw(outline)` | Returns a line for each piece, a band for each breath, a bridge across each gap and a column for each mark. `view.x(frame)` and `view.y(pitch)` place a cursor. Draw the lines with round caps, since a lone voiced frame is a line of no length. A bridge's ends may be off the screen. |

## Breaths and gaps
A *silence* is a whole run of unvoiced frames. It's either a *breath* or a *gap*, such as a voiceless consonant, and the teacher's `Breathing` says which:
- `shortest_ms` is the shortest breath, from 0 to 60,000. A silence that's shorter is a gap.
- `breaths` and `gaps` overrule that. They name a silence by any of its frames, in any order.
- A silence at either end of the track is always a breath.

`encode` fails with `:misnamed(frame, problem)` for the lowest named frame that's voiced, outside the track, in a silence named both ways, or in an end silence named as a gap.

A guide with gaps is version 2 of the format, which apps built before there were gaps refuse. Any other guide has the bytes that it always had.

## Clearing a track
If a tracker mishears one frame in a breath, it leaves two shorter silences, and both may be gaps. `encode` never clears a track, so call `track.cleared` first, with a shortest note of 0 to 60,000 ms. A run of voiced frames becomes unvoiced if it lasts less than that, and has an unvoiced frame on each side. So a run at either end of the track stays.

**A true note that's so short goes too.** Marks keep their frames, and `Breathing` names the silences of the cleared track.

## Parts
A part has the frames that overlap its time, counted from 0, with the marks on them and any at its very end. An end beyond the passage means the passage's end. `cut` fails as `decode` does for a damaged guide, or with `:negative_start`, `:start_not_before_end` or `:start_outside`.

**Cut the recording by the part's `start` and `end`, and not by the times that you gave.** A part never changes a pitch or adds a breath, so it may have more frames than were asked for:

| A time inside | What happens to that edge |
|-|-|
| A breath or a hold | It stays. |
| A glide | It moves out, if it has to, until what's left can be stored as one piece with exactly the same pitches. At worst, that's the whole glide. |
| A waver | A start moves out in the same way. An end stays. |
| A gap | It moves out to take in the voiced frame beyond the gap, and then as it would for that frame's piece. |

At a tolerance of 0 or 1, only a gap moves an edge of a guide that `encode` wrote. At 25, parts cut at random from the made-up recitation grew by 6 frames on average, and by 95 at most. A part isn't searched afresh for the fewest bits.

### When times drift
A guide's frame time is a whole number of microseconds. If the tracker's true step isn't, every frame adds the same error to a time, of up to half a microsecond if you round to the nearest. That's up to 0.18 s an hour for frames of about 10 ms, and 0.36 s for frames of about 5 ms. For example, 256 samples at 48 kHz are 5,333.3 microseconds. Given as 5,333, they make a cut that's an hour in start 42 frames late, which is 0.2 s. A step that's rounded up makes it early.

**Then cut by frames,** worked out from the true step, which only your app knows:

    start = start_ms * sample_rate / (1000 * step_samples)
    end = (end_ms * sample_rate).ceil_div(1000 * step_samples)
    part = melody.cut_frames(guide, start, end)

Its growth, marks and refusals are those of `cut`. Use the true step to turn the part's `start` and `end` back into places in the recording, too.

## The demo
    stet build demo/main.stet -o tmp/demo
    tmp/demo > tmp/guide.svg

That draws a made-up recitation. To draw your own, pass a file that has a frequency for every 10 ms, with 0, `nan` or `-nan` where there's no voice and a `|` before each phrase. The track is cleared with a shortest note of 30 ms. A silence of under 250 ms between two notes is a gap, and gets a dotted bridge:

    echo "| 220 221 219 0 nan | 247 247" > tmp/track.txt
    tmp/demo tmp/track.txt > tmp/guide.svg

The demo refuses a file that looks like times and frequencies, and draws nothing. Leaving blank lines aside, that's one with three or more lines, where each has exactly two numbers, and the first numbers rise strictly from line to line. The second may be `nan` or `-nan`. A `|` isn't a number, and a line that has only a `|` isn't blank. Pass just the column of frequencies.

## The candidate pieces
Pitches and depths are rounded to steps of about two thirds of the tolerance. A candidate is any of these that stays within the tolerance, has no unvoiced frame and lasts at most 1,024 frames:
- A **hold** at one pitch.
- A **glide** in a straight line from one pitch to another, over at least two frames.
- A **waver** of at least two cycles, each of at least four frames. It's a sine wave from 2 to 9.75 Hz in quarters of a hertz, 2 to 17 steps deep, that begins at any eighth of a cycle.

A piece's pitch is stored as a jump from the piece before, so the search finds the fewest bits for the whole track at once, even across silences.

## Size and speed
bench/main.stet measured these on one core of a server, for an hour at 100 frames a second. The recitation is synthetic, and no real recording has been tried.

| Track | Tolerance in cents | Bytes a second | Time to encode |
|-|-:|-:|-:|
| A recitation | 10 | 12.2 | 0.9 s |
| A recitation | 25 | 5.4 | 1.1 s |
| A recitation | 50 | 4.2 | 1.6 s |
| Random pitches | 25 | 191 | 1.4 s |
| One unbroken note, the slowest case that was found | 25 | 0.2 | 18 s |

The hour's recitation decodes in under a millisecond, and ten seconds of it are turned into lines in about 0.1 ms. Cutting half a minute out of it takes 0.3 ms.

Limit the size of a guide from a stranger before you decode it. An hour's recitation is 19 KB, and a crafted megabyte can take 300 MB or 0.8 s to decode and draw, or to cut.

## How far to trust it
**Proved.** `stet prove --list-claims` lists the claims.

Making a guide:
- `encode` refuses a mark outside the track, a misnamed frame, and more than 2^32 frames or marks. It returns a guide for every other track. When it reports a misnamed frame, that's the lowest one, with its reason.
- The guide has every voiced frame within the tolerance, every silence and mark at its exact frame, and no piece across a silence.
- Each silence is one breath or one gap, as the teacher chose. Other choices would change no pitch, piece or mark, and would save at most a bit for each silence, rounded up to a byte.
- Its pieces are candidates, and no other choice of candidates gives a shorter guide.
- If `Track.from_hertz` succeeds, it keeps each frame and mark, and a frame is voiced exactly if its frequency is above zero.
- `cleared` removes just the voiced runs that last less than the shortest note and have an unvoiced frame on each side. It changes no other frame and no mark.

Reading one:
- What's written reads back. `decode` accepts exactly the bytes that src/layout.stet describes, and returns at most two segments or marks for each byte.
- An outline's segments are in order, and each frame is in just one. Every gap has a piece on each side.
- Every frame outside a breath is in exactly one stretch. `stretches` lists them in order, and `stretch_at` finds the same ones.
- A stretch isn't empty, holds no breath, and has a breath or an end of the passage on each side. Its range is the narrowest that takes in its pieces' ranges.

Changing the vocal range:
- `range` takes in every pitch of an outline. `transposed` and `centered_on` fail exactly if that range would leave 0 to 14,400 cents.
- They move every voiced frame by the same number of cents, and leave breaths, gaps, marks and stretches at their frames. `centered_on` puts the range's middle within half a cent of the pitch that it's given.
- The picture stays the same if the view is made afresh from the moved outline, by `View.of` at any scroll or zoom, or by `View.of_stretch`.

Drawing:
- `draw` returns a line for each piece in view, a band for each breath, a bridge for each gap and a column for each mark. They're in order and at their own frames, and there's nothing else, except that a stretch's view also has the marks before it while it's shown from its start.
- Every mark up to the last stretch's very end is in exactly one stretch's picture. That's the first stretch whose very end isn't before the mark, and a mark before that stretch is in its first column.
- A line's points are the outline's pitches. They include the piece's first and last frames in view, and never cross a silence. There are at most two for each column that the line spans, and three more.
- A bridge joins the frames just before and after its gap.
- A waver has a point in every column that has one of its frames. If it has at most 1,024 frames, as all that `encode` writes do, its points go as high and as low in each column as its frames do.
- `view.x` and `view.y` are in proportion to frames and cents, rounded down, and a higher pitch is never below a lower one.
- `View.of` fits every frame on the screen. `View.of_stretch` fits just the stretch's frames, and shows no breath.

Cutting a part:
- `cut` and `cut_frames` refuse a guide that `decode` does, and a start that's negative, isn't before the end, or is at or beyond the passage's end. They refuse nothing else.
- A cut by time gives the very same part as a cut by the frames that overlap that time. Times go by the guide's frame time, and not the tracker's true step.
- `decode` opens every part. It has the guide's frame time and tolerance, and at each frame the guide's own pitch, breath or gap, so it's as true to the teacher as the guide is. It has just the marks on its frames and at its very end.
- A part has every frame of the passage that was asked for or that overlaps its time, and may have more. An edge moves out only from a gap, a glide or, for a start, a waver. At worst it takes in the whole gap and one whole piece, which from `encode` can be about 10 s at 100 frames a second.
- At a tolerance of 0 or 1, only a gap or a piece of over 1,024 frames can move an edge.
- Asking for the whole passage gives back the guide's own bytes, unless the passage is empty.

`cleared`, `encode`, `decode`, `draw`, `cut` and `cut_frames` never panic, and always finish, however damaged a guide is.

**Where the proofs stop.**
- They don't limit how long a call takes, or cover running out of memory.
- A number outside its type's range panics in your own code, so check what a user gives you. A tolerance is from 0 to 1200 cents, a shortest breath or note from 0 to 60,000 ms, a frame from 1 to 1,000,000 microseconds, and a screen from 1 to 2^20 pixels each way. A view needs `0 <= start < end`.
- They take a frame's pitch to be what `pitch_at` returns, and a guide's layout to be src/layout.stet, which shares its field widths, kind codes and pitch steps with the code. That those match FORMAT.md is only tested.
- A picture is proved as far as its points. The lines between them are the canvas's job.

**Also checked on every call.** `encode` decodes its own guide and compares its pitches, silences and marks with the track. That check is proved to pass.

**Only tested.**
- The bytes, and the curves of glides and wavers, are as FORMAT.md says. They're compared with a guide worked by hand, and with a plain model that was written from that page (tests/model.tests).
- A guide without gaps has the bytes that it had before there were gaps, and a guide that's cut short is refused.
- A tie goes to the piece with the least mean square error. The model tries every other piece.
- A waver of over 1,024 frames also goes as high and as low in each column as its frames do. But a column with over 1,024 of them may miss its crest or trough, and in a crafted guide may look flat.
- A part grows by no more frames than the table of parts says, and a piece that isn't cut keeps its shape. A plain search finds the same frames for 2,000 made-up parts (tests/part_model.tests).
- Frequencies become the right cents, and only those out of range are refused.
- A piece's range is no wider than its ends, or its crest and trough.
- A recitation takes at most 6 bytes a second at 25 cents (test/long_passage.stet).
