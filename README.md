# melody
Stores a voice's pitch contour as holds, glides and wavers, small enough to send to students as a practice guide.
