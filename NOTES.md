# Notes

## Open questions
- **Does a `|` count when the demo looks for times and frequencies?** It isn't a number, so `| 60.00 220.0` has exactly two, and such a file is refused. A `|` on a line of its own makes a line with none, so that file is drawn, times and all.

## Rules that must always hold
1. The guide never shows a voiced frame further from the teacher's pitch than the tolerance.
2. Every silence, whether a breath or a gap, begins and ends at the frame where the teacher's did, and no piece runs across one. Only a part's own start or end may cut a breath short.
3. Every phrase mark is at the frame where the teacher put it.
4. No other choice of candidate pieces would make the guide shorter. This isn't asked of a part.
5. No file, however damaged, crashes or hangs a student's phone. Limiting a guide's size is the app's job.
6. The melody has the same shape in every vocal range, and so do its gaps, its bridges and each stretch.
7. A student is shown a breath exactly where the teacher's choices put one, to the frame, and nowhere else.
8. Every frame outside a breath is in exactly one stretch, and no stretch holds a breath.
9. Choosing breaths never changes a pitch, a piece or a mark.
10. A part opens in the app that students have today, like any other guide.
11. Asking for the whole passage gives back the guide's own bytes.
12. Clearing removes just the voiced runs that last less than the shortest note and have an unvoiced frame on each side. It changes no other frame and no mark.
13. Every mark up to the last stretch's very end shows in exactly one stretch's picture.
14. A cut by frames is as true to the teacher as a cut by time.

## Other rules
- A silence at either end of the track is a breath. Any other is what the teacher named it, or else a breath if it lasts at least the shortest breath, and a gap if not.
- A named frame is refused if it's voiced, outside the track, in a silence named both ways, or in an end silence named as a gap. The lowest such frame is given, but a mark outside the track is reported first. An end silence that's named both ways is refused as that.
- A guide without gaps has the bytes that it had before there were gaps. One with gaps is larger by at most a bit for each silence, plus three bytes.
- A guide is refused if it has a gap at either end or beside another silence, or says that it has gaps and has none.
- Only a breath gets a band. Each gap with a frame in view gets a bridge between the voiced frames on its two sides, even if they're off the screen.
- A stretch runs from a breath or the start to the next breath or the end, and is never empty, even between two breaths that touch.
- A waver of any length has a point in every column that has one of its frames.
- A phrase mark doesn't end a piece, and may fall inside a piece or a silence.
- Of the pieces that lead to equally few bits, each is chosen in turn for the least mean square error.
- A silence is stored whole, as one segment, however long it is.
- A melody's or a stretch's range counts a waver's full depth, even if no frame falls on its crest or its trough.
- A guide may have a piece that isn't a candidate, such as one of over 1,024 frames. It's read and drawn like any other.
- A breath is drawn at least one pixel wide, and a mark at the very end of a view or a stretch is drawn in its last column.
- A stretch's picture has the marks before it only while it's shown from its start, at any zoom. Scrolled either way, it has just the marks in view.
- Neighboring pieces are drawn as one unbroken line, unless there's a silence between them.
- A part has the frames that were asked for or that overlap its time, with exactly the guide's pitches, breaths and gaps. It keeps the marks on all of its frames, even those that it grew by, and any at its very end.
- A part may have more frames than were asked for. An edge inside a glide or a waver moves out, never past that piece, unless what's left can be stored with exactly its pitches. Rounding those could break rule 1.
- An edge inside a gap takes in the whole gap and the voiced frame beyond it, whose piece is cut like any other. A guide can't begin or end with a gap, and calling it a breath would break rule 7.
- A glide or a waver that's cut keeps the fewest frames that one piece can draw exactly, and the earliest if there's a tie. That piece is a hold, a glide, or the same waver at any phase.
- At a tolerance of 0 or 1, every pitch can be stored. So what's left of a piece becomes several pieces if it has to, and doesn't grow.
- If a glide or a waver would have to keep over 1,024 frames, a glide is kept whole and a waver from its start. `encode` writes none so long, and comparing billions of frames would break rule 5.
- A cut, by time or by frames, is refused for the first of these that applies: a damaged guide, a negative start, a start that isn't before the end as it was given, and a start at or beyond the passage's end.
