# Notes

## Open questions
None.

## Rules that must always hold
1. At every original frame, each marker is within its own tolerance of where I animated it.
2. While a foot is planted, it's held to the tighter limit that I gave it.
3. A saving on a parent never pushes a marker below it out of bounds.
4. The clip has exactly my joint tree and my number of frames, also after it's saved and loaded.
5. I can sample any frame, in any order, without unpacking the others, and I always get the same pose.
6. A damaged file is refused, and never crashes my game.
7. Unless I ask for something looser, no joint is ever more than a quarter of a degree from where I animated it, at any original frame.
8. From one frame to the next, no joint turns more or less than I animated by over twice my angle limit, apart from the rounding of F64s. That's for any limit and any two neighboring frames, whether or not a marker sees the joint.
9. If I give the angle myself, I get the same clip as before the default became a quarter of a degree.

## Other rules that a user would notice
- `max_angle` is what protects a joint that moves no marker, such as an unmarked head or a forearm's twist, and what limits jumps. There's no separate setting for jumps. From pi up, only the markers judge.
- Each marker has a tolerance for the whole clip. A planted foot's tighter limit is given for ranges of frames.
- If the search's clip is ever out of bounds, `shrink` returns one that keeps every bit, and only its size shows it. A large clip that's right is better than a failed export.
- Joints don't scale, and each has a fixed offset from its parent. Root motion is the caller's to keep, and adding it moves the true and the shrunk markers alike.
- A quaternion that doesn't have a length of 1 is scaled to it, and the result, as F32s, counts as the true rotation. One that's 0 or isn't finite is refused.
- A sampled quaternion may have the opposite sign to the one that was given, which is the same rotation.
- Drift is measured in F64s from the sampled rotations. A game that places its joints in F32s adds its own rounding.
- Any tolerance from 0 to infinity is accepted. One that's too tight for keys keeps the joints above that marker exact, for the whole of each 64-frame segment that it touches.
- Between frames, quaternions are blended in a straight line and then scaled, so a fast turn isn't quite even. A quarter of the way along, a step of 30 degrees is 0.03 degrees behind, and one of 90 is 0.9 behind.
- Where plants overlap, the tightest applies. A plant that reaches outside the clip is refused, and one that covers no frames changes nothing.
- A skeleton may have several roots, but needs at least one joint. An animation may have no frames.
- A file with more than 2^53 frames is refused as malformed, since a time couldn't name them all. So is one that would sample as NaN at any frame.
- Markers aren't stored in the clip.
- The same input gives the same bytes on any number of cores.
