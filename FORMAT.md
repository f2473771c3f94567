# The format of a guide
A guide is a string of bits, highest first, padded with zeros to a whole byte. It has no checksum.

`number(k)` is an Exp-Golomb code of order k, for a value from 0 to 2^32. Add 2^k to the value, and write the sum in binary, after one zero for each bit that it has beyond k + 1. A signed value is first numbered in the order 0, -1, 1, -2, 2…

| Field | Code |
|-|-|
| The version, which is 2 if the guide has a gap, and otherwise 1 | 8 bits |
| Microseconds from one frame to the next, from 1 to 1,000,000 | `number(13)` |
| The tolerance in cents, up to 1200 | `number(5)` |
| The number of frames | `number(11)` |
| The number of phrase marks | `number(2)` |
| For each mark, its frames after the last mark, or after frame 0 | `number(8)` |
| Segments, until they cover all the frames | See below |
| In version 2, a flag for each silence, in order: 0 for a breath and 1 for a gap | 1 bit |

In version 1, every silence is a breath. A gap must have a piece on each side.

## Segments
| Field | In | Code |
|-|-|-|
| The kind: 0 for a silence, 1 a hold, 2 a glide and 3 a waver | All | 2 bits |
| The number of frames, less 1 | All | `number(3)` |
| The jump: the hold's level, the glide's first or the waver's center, less the current level | Pieces | Signed `number(0)` |
| The rise: the last level less the first, which can't be 0 | Glides | Signed, less 1, as `number(3)` |
| The depth in steps, less 2 | Wavers | 4 bits |
| The rate in quarters of a hertz, less 8 | Wavers | 5 bits |
| The phase in eighths of a cycle | Wavers | 3 bits |

A *step* is floor(2 × tolerance / 3) + 1 cents, and a *level* is a pitch in whole steps above MIDI note 0. The *current level* is the one nearest to the last pitch drawn, or to 5700 cents at the start. Every pitch, and a waver's crest and trough, must be from 0 to 14,400 cents.

## Drawing
Here t counts from 0 at the first of a piece's n frames. Pitches are whole cents. Here and above, a half rounds up.
- A glide is at round(first + (last − first) × t / (n − 1)). If n is 1, it's at first.
- A waver is at center + round(depth × sine / 16384). The sine is round(16384 × sin(2π × angle / 256)), and the angle is floor(t × microseconds × rate / 15625) + 32 × phase.
