# Reviews

## 2027-01-08, of c151ee6
**No bug was found** on input that a teacher or a student could have.

### What was tried
A throwaway caller's answers were compared with a new model, written from FORMAT.md, NOTES.md and the tickets. They agreed on:
- 1,500 tracks, with frames from 1 microsecond to 1 s, tolerances from 0 to 1200, the lowest and highest pitches, repeated marks, and named breaths and gaps.
- 63,000 cuts, many within a millisecond of a segment's edge or a mark, with parts of parts and the largest times. Another 2,000, inside glides and wavers, grew no more than README.md says.
- 34,500 guides that had a bit flipped, were cut short, or had more bytes after them.
- 4,500 pictures of guides and parts, scrolled, zoomed and transposed.

Also tried were an hour's recitation, long steady notes and vibratos, crafted megabytes (1.3 s and 220 MB at most), pieces of 2^32 frames, README.md's example in a new project, and the demo on 20 odd files. No real recording was at hand.

### For the owner to decide
These could hurt a user, worst first. The tolerance is 25 cents in each.
1. **A part can be many times longer than was asked for** (NOTES.md's first open question). `014d5ae6c83401ac6064f370` is `encode`'s guide to 9.3 s of a steady 5.5 Hz vibrato, in frames of 11,610 microseconds. From 8,000 to 9,000 ms, the ticket asks for frames 689 to 775. The part has 0 to 775, which is 9 s for 1 s, with two phrase marks from before that time. Is that better than a part that may leave the tolerance?
2. **A time just inside a held pause takes in all of it** (the second open question). `024710e67d340148235c04cd1ac330` has a note of 1 s, a named gap of 3 s, and a new phrase. From 0 to 1,010 ms, the ticket asks for frames 0 to 100. The part has 0 to 400, with the next phrase's mark and its first frame. Should the gap be left out instead?
3. **A rounded frame time drifts, and so does a cut.** A tracker that steps 256 samples at 48 kHz has frames of 5,333.3 microseconds, which have to be given as 5,333. A phrase that starts an hour in is at frame 675,000. A cut from 3,600,000 ms starts at frame 675,042, and so loses the phrase's first 0.2 s and its mark, with no warning. Should apps be told to resample such a track, or to scale their times?
4. **A damaged guide can teach something else.** Of the 184 ways to flip a bit of the ticket's guide B, 67 still open. With `f4` as its last byte, its last note is 782 cents too high, and with `e6` a breath becomes a gap. Having no checksum is already settled, so this is only its measure.

### Corrected in README.md
- It said that a waver with over 1,024 frames in a column may fall "a little short" of its crest. It can be drawn almost flat: `010fc247900f4a40980007a123d000`, on a screen 1 wide and 405 high, spans rows 199 to 202, and its frames span 100 to 304. That guide is crafted, and `encode` writes none like it.
- "Never panics" didn't say that a number outside its type stops the caller, as a tolerance of 1201, a shortest breath of 60,001, a width of 0, or a view that's empty or starts at -1 does.
- What's proved of parts didn't say how far an edge can move, as in 1 and 2 above.

## 2027-01-08, of eb67249
**No bug was found.** This review looked where the one above didn't, through a throwaway caller.

### What was tried
- **A tracker's output.** Ten minutes of a synthetic voice, with a wandering vibrato, went through a YIN pitch tracker at five levels of noise and jitter. Every pitch, silence and mark was kept. There was still no real recording.
- **The lines between a picture's points,** which aren't proved. In 1,000 views at three pixels a frame, they covered just the voiced frames, each within the tolerance and a pixel of the track.
- **Other targets.** JavaScript and WebAssembly builds gave the native answers to 1,413 calls that encode, decode, cut, center and draw, with pieces of 2^32 frames among them.
- **Frequencies** on both sides of every half cent in the range. All round to the right pitch.
- **The worst that the claims permit,** on 4,200 tracks built from known holds, steps and glides, and on vibratos at and beyond the candidates' depths and rates. See 2 below.
- **Time,** with frames from 1 to 23 ms and tolerances from 0 to 1200. A minute of one note took at most 0.5 s to encode in frames of 10 ms, and 6.5 s in frames of 1 ms. The slowest of 2,800 cuts in long glides and wavers took 0.2 s. An hour that's all one stretch is found and drawn in 3 ms.
- **The demo,** through a link and a pipe, on its own output, and on files with Arabic and non-UTF-8 names.

### For the owner to decide
These follow the rules as written, but could hurt a user. The worst is first. Frames are 10 ms, the tolerance is 25 cents and the shortest breath is 250 ms.
1. **One stray voiced frame hides a breath.** Take 100 frames at 5700, 41 silent and 100 at 5900, which has a breath of 410 ms. If a tracker hears 5700 in the middle frame of that breath, the guide is `024710e63c6235c6d88da35867`. It has two gaps, no breath and one stretch, so a student is shown both phrases in one breath. Naming frame 105 as a breath mends only the first half. README.md warns only of octave errors. Should apps be told to remove very short voiced runs too?
2. **A step of up to twice the tolerance can vanish, and a small one can become a slide.** 100 frames at 5670 and 100 at 5720, a quarter tone apart, become one hold of 5695 (`014710e6322219f0`). With 5700 and 5750, they become a hold of 0.18 s and a glide of 1.82 s (`014710e63222ce0bdf80`). Only 18 of 200 quarter-tone steps came back as two holds, and all 200 did at a tolerance of 10. At 50, only 34 of 200 semitones did. A vibrato of 25 cents each way can also become a hold. Is 25 still "a good start" for these teachers?
3. **A mark that's one frame early is in no stretch.** `014710e63eae551ae1ca358640` has a breath at frames 100 to 149, and a mark at 149 for the phrase that starts at 150. Neither stretch's picture shows it, and nor does the part from 1,500 to 2,500 ms. A teacher who taps while breathing in would mark every phrase so. Should apps move such a mark to the breath's end?
4. **A noisy recording takes more than a few bytes a second.** The tracked voice took 6.5 to 8.8 at the four lower levels of noise. At the highest, where the tracker kept losing the voice, it took 43, with 7,446 gaps where the cleanest had 329.
5. **The demo can take a tracker's times for frequencies.** 300 lines from `60.00 220.0` to `62.99 220.0` are drawn as 6 s of zigzag, with no warning. That isn't the demo's format, and such a file is refused if its times start at 0.
