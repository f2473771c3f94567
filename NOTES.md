# Notes

## Open questions
- **Is every silence a breath?** A pitch track can't tell a breath from a voiceless consonant or a tracker's dropout. Every run of unvoiced frames is kept as a breath, however short.
- **Does a phrase mark end a piece?** The spec only says so of breaths. A mark is stored apart from the pieces, and may fall inside a piece or a breath.
- **How exact is a measured pitch?** Pitches are whole cents, and the tolerance is counted from those. A pitch that's given in hertz is first rounded, by at most half a cent.

## Rules that must always hold
1. The guide never shows a voiced frame further from the teacher's pitch than the tolerance.
2. Every breath begins and ends at the frame where the teacher's did, and no piece runs across one.
3. Every phrase mark is at the frame where the teacher put it.
4. No other choice of candidate pieces would make the guide shorter.
5. No file, however damaged, crashes or hangs a student's phone.
6. The melody has the same shape in every vocal range.
