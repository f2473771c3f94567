# Reviews

## 2027-01-08, of c151ee6
**No bug was found** on input that a teacher or a student could have.

### What was tried
A throwaway caller's answers were compared with a new model, written from FORMAT.md, NOTES.md and the tickets. They agreed on:
- 1,500 tracks, with frames from 1 microsecond to 1 s, tolerances from 0 to 1200, the lowest and highest pitches, repeated marks, and named breaths and gaps.
- 63,000 cuts, many within a millisecond of a segment's edge or a mark, with parts of parts and the largest times. Another 2,000, inside glides and wavers, grew no more than README.md says.
- 34,500 guides that had a bit flipped, were cut short, or had more bytes after them.
- 4,500 pictures of guides and parts, scrolled, zoomed and transposed.

Also tried were an hour's recitation, long steady notes and vibratos, crafted megabytes (1.3 s and 220 MB at most), pieces of 2^32 frames, README.md's example in a new project, and the demo on 20 odd files. No real recording was at hand.

### For the owner to decide
These could hurt a user, worst first. The tolerance is 25 cents in each.
1. **A part can be many times longer than was asked for** (NOTES.md's first open question). `014d5ae6c83401ac6064f370` is `encode`'s guide to 9.3 s of a steady 5.5 Hz vibrato, in frames of 11,610 microseconds. From 8,000 to 9,000 ms, the ticket asks for frames 689 to 775. The part has 0 to 775, which is 9 s for 1 s, with two phrase marks from before that time. Is that better than a part that may leave the tolerance?
2. **A time just inside a held pause takes in all of it** (the second open question). `024710e67d340148235c04cd1ac330` has a note of 1 s, a named gap of 3 s, and a new phrase. From 0 to 1,010 ms, the ticket asks for frames 0 to 100. The part has 0 to 400, with the next phrase's mark and its first frame. Should the gap be left out instead?
3. **A rounded frame time drifts, and so does a cut.** A tracker that steps 256 samples at 48 kHz has frames of 5,333.3 microseconds, which have to be given as 5,333. A phrase that starts an hour in is at frame 675,000. A cut from 3,600,000 ms starts at frame 675,042, and so loses the phrase's first 0.2 s and its mark, with no warning. Should apps be told to resample such a track, or to scale their times?
4. **A damaged guide can teach something else.** Of the 184 ways to flip a bit of the ticket's guide B, 67 still open. With `f4` as its last byte, its last note is 782 cents too high, and with `e6` a breath becomes a gap. Having no checksum is already settled, so this is only its measure.

### Corrected in README.md
- It said that a waver with over 1,024 frames in a column may fall "a little short" of its crest. It can be drawn almost flat: `010fc247900f4a40980007a123d000`, on a screen 1 wide and 405 high, spans rows 199 to 202, and its frames span 100 to 304. That guide is crafted, and `encode` writes none like it.
- "Never panics" didn't say that a number outside its type stops the caller, as a tolerance of 1201, a shortest breath of 60,001, a width of 0, or a view that's empty or starts at -1 does.
- What's proved of parts didn't say how far an edge can move, as in 1 and 2 above.
