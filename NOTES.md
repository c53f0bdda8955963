# Notes

## Open questions
SPEC.md leaves these open. Each has the answer that the package gives today.
- **What protects a joint that moves no marker,** such as an unmarked head, or a forearm's twist? Judged by markers alone, it would be frozen. So every joint also stays within `max_angle` of its true rotation. That's 2 degrees unless the caller sets it, and at pi only the markers judge.
- **Do joints also slide or scale?** No. SPEC.md gives only rotations, so each joint has a fixed offset from its parent. Root motion is the caller's to keep, and adding it moves the true and the shrunk markers alike.
- **Is a planted foot's limit for the whole clip, or for some frames?** Either. Each marker has a tolerance, and may have a tighter one for any ranges of frames.
- **Does the motion have to stay smooth?** No, each frame is judged by itself. So a joint can jump by up to twice its limit from one frame to the next. An unmarked head that turns 0.06 degrees a frame is held still for each 64 frames, and then jumps by 3.8 degrees. A marker or a smaller `max_angle` makes that smaller. The alternative is a limit on jumps, which would cost bytes.
- **Should a bug in the search be loud?** It isn't. If the search ever proposed a clip that's out of bounds, `shrink` would return one that keeps every bit, and only its size would show it. No input is known to do that. The alternative is to panic.

## Rules that must always hold
1. At every original frame, each marker is within its own tolerance of where I animated it.
2. While a foot is planted, it's held to the tighter limit that I gave it.
3. A saving on a parent never pushes a marker below it out of bounds.
4. The clip has exactly my joint tree and my number of frames, also after it's saved and loaded.
5. I can sample any frame, in any order, without unpacking the others, and I always get the same pose.
6. A damaged file is refused, and never crashes my game.

## Other rules that a user would notice
- A quaternion that doesn't have a length of 1 is scaled to it, and the result, as F32s, counts as the true rotation. One that's 0 or isn't finite is refused.
- A sampled quaternion may have the opposite sign to the one that was given, which is the same rotation.
- Drift is measured in F64s from the sampled rotations. A game that places its joints in F32s adds its own rounding.
- Any tolerance from 0 to infinity is accepted. One that's too tight for keys keeps the joints above that marker exact, for the whole of each 64-frame segment that it touches.
- Between frames, quaternions are blended in a straight line and then scaled, so a fast turn isn't quite even. A quarter of the way along, a step of 30 degrees is 0.03 degrees behind, and one of 90 is 0.9 behind.
- Where plants overlap, the tightest applies. A plant that reaches outside the clip is refused, and one that covers no frames changes nothing.
- A skeleton may have several roots, but needs at least one joint. An animation may have no frames.
- A file with more than 2^53 frames is refused as malformed, since a time couldn't name them all. So is one that would sample as NaN at any frame.
- Markers aren't stored in the clip.
- The same input gives the same bytes on any number of cores.
