# Notes

## Rules that must always hold
1. A guide never shows a voiced frame further from the teacher's pitch than the tolerance. Nor does a part, whether it's cut by time or by frames.
2. Every silence begins and ends at the frame where the teacher's did, and no piece runs across one. A student is shown a breath exactly where the teacher's choices put one, and nowhere else. Only a part's own start or end may cut a breath short.
3. Every phrase mark is at the frame where the teacher put it. Each one up to the last stretch's very end shows in exactly one stretch's picture.
4. No other choice of candidate pieces would make the guide shorter. This isn't asked of a part.
5. No file, however damaged, crashes or hangs a student's phone. Limiting a guide's size is the app's job.
6. The melody has the same shape in every vocal range, and so do its gaps, its bridges and each stretch.
7. Every frame outside a breath is in exactly one stretch, and no stretch holds a breath.
8. Choosing breaths never changes a pitch, a piece or a mark.
9. A part opens in a student's app like any other guide, and asking for the whole passage gives back the guide's own bytes.
10. Clearing removes just the voiced runs that last less than the shortest note and have an unvoiced frame on each side. It changes no other frame and no mark.
11. An app can add the package as README.md says, on a machine that has never seen it, with nothing reported as unproved. So no proof may need a file in proofs/found/, which `stet add` doesn't copy.

## Other rules
Making and reading a guide:
- A mark outside the track is reported before a misnamed frame. An end silence that's named both ways is refused as that, and not as a gap at an end.
- A phrase mark doesn't end a piece, and may fall inside a piece or a silence.
- A guide is refused if it has a gap at either end or beside another silence, or says that it has gaps and has none.
- A guide may have a piece that isn't a candidate, such as one of over 1,024 frames, or breaths that touch. It's read and drawn like any other.

Drawing:
- A melody's or a stretch's range counts a waver's full depth, even if no frame falls on its crest or its trough.
- A breath is drawn at least one pixel wide, and a mark at the very end of a view or a stretch is drawn in its last column.
- Neighboring pieces are drawn as one unbroken line, unless there's a silence between them.

Cutting:
- A glide or a waver that's cut keeps the fewest frames that one piece can draw exactly, and the earliest if there's a tie. That piece is a hold, a glide, or the same waver at any phase. At a tolerance of 0 or 1, what's left becomes several pieces instead of growing.
- If a glide or a waver would have to keep over 1,024 frames, a glide is kept whole and a waver from its start. `encode` writes none so long, and comparing billions of frames would break rule 5.
- A cut is refused for the first of these that applies: a damaged guide, a negative start, a start that isn't before the end as it was given, and a start at or beyond the passage's end.
