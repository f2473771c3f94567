# Notes

## Open questions
- **Is every silence a breath?** A pitch track can't tell a breath from a voiceless consonant or a tracker's dropout. Every run of unvoiced frames is kept as a breath, however short. Bridging short gaps would give a smoother picture, but would draw pitches that weren't measured.
- **Does a phrase mark end a piece?** The spec only says so of breaths. A mark is stored apart from the pieces, and may fall inside a piece or a breath.
- **How exact is a measured pitch?** Pitches are whole cents, and the tolerance is counted from those. A pitch that's given in hertz is first rounded, by at most half a cent, so it may be drawn 25.5 cents away at a tolerance of 25. Counting from the frequency would need fractions of a cent in a track, and would rule out a tolerance of 0.
- **Should a guide have a checksum?** It has none, and relies on how it's sent. About one flipped bit in four gives a wrong melody that decodes without an error. A checksum would take four bytes, and a new version of the format.
- **Should `decode` limit a guide's size?** That's left to the caller. Decoding and drawing can take 300 times a crafted guide's size in memory, so a few megabytes could break rule 5 on a cheap phone. A limit would also refuse the longest real guides.
- **Should there be more kinds of waver?** A vibrato that's deeper than 17 steps, which is 119 cents at a tolerance of 10, is stored as glides, at about 40 bytes a second. One between two rates takes several pieces. Wider fields would need a new version of the format.

## Rules that must always hold
1. The guide never shows a voiced frame further from the teacher's pitch than the tolerance.
2. Every breath begins and ends at the frame where the teacher's did, and no piece runs across one.
3. Every phrase mark is at the frame where the teacher put it.
4. No other choice of candidate pieces would make the guide shorter.
5. No file, however damaged, crashes or hangs a student's phone.
6. The melody has the same shape in every vocal range.

## Other rules
- Of the pieces that lead to equally few bits, each is chosen in turn for the least mean square error.
- A breath is stored whole, as one segment, however long it is.
- A melody's range counts a waver's full depth, even if no frame falls on its crest or its trough.
- A guide may have a piece that isn't a candidate, such as one of over 1,024 frames. It's read and drawn like any other.
- A breath is drawn at least one pixel wide, and a mark at the very end of a view is drawn in its last column.
- Neighboring pieces are drawn as one unbroken line, unless there's a breath between them.
