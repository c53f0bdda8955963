# Notes

## Open questions
- Where should a marker be measured "with travel left out"? Each part that travels is taken back to its value at the first frame. That only matters for travel below a joint whose ends differ. There it decides whether a refusal says that the marker can't meet or that limits conflict, but never whether the loop closes.

## Rules that must always hold
1. At every original frame, each marker is within its own tolerance of where I animated it, with every saving on offsets and rotations in place, however far the character is from the origin.
2. While a foot is planted, it's held to the tighter limit that I gave it.
3. A saving on a parent never pushes a marker below it out of bounds.
4. The clip has exactly my joint tree and my number of frames, also after it's saved and loaded.
5. I can sample any frame, in any order, without unpacking the others, and I always get the same pose.
6. A damaged file is refused, and never crashes my game. No file that loads gives an offset that isn't finite, at or between frames.
7. Unless I ask for something looser, no joint is ever more than a quarter of a degree from where I animated it, at any original frame.
8. From one frame to the next, no joint turns more or less than I animated by over twice my angle limit, apart from the rounding of F64s. That's for any limit and any two neighboring frames, whether or not a marker sees the joint.
9. If I give the angle myself, I get the same clip as before the default became a quarter of a degree.
10. At every original frame, no sliding joint's offset is farther from mine than the limit that I gave it.
11. A part of an offset (x, y or z) that's the same at every frame comes back exactly.
12. A clip without sliding joints is just what I got before joints could slide. A joint whose offsets all equal its fixed one doesn't count as sliding.
13. A loop's last frame has exactly its first frame's rotations, and its offsets too, apart from travel. That's number for number, also after it's saved and loaded.
14. If I don't ask for a loop, I get just the clip that I got before there were loops, and the files from then load with the same poses.
15. A loop whose last frame repeats its first exactly, apart from travel and quaternions' signs, is always closed.
16. Closing never takes a joint away from halfway between its shrunk ends unless a limit needs it. A rotation or an offset is elsewhere only if putting it there, with the rest of the seam as it is, would break a limit or come within rounding of one.
17. A loop is closed whenever the planted pose that README.md describes keeps every limit, apart from rounding, and no joint is over 5 degrees. A loop that an earlier version closed is still closed.
18. When I'm told that a joint or a marker can't meet, its own ends really are too far apart, or within rounding of that.

## Other rules that a user would notice
- `max_angle` is what protects a joint that moves no marker, such as an unmarked head or a forearm's twist, and what limits jumps. There's no separate setting for jumps. From pi up, only the markers judge.
- Each marker has a tolerance for the whole clip. A planted foot's tighter limit is given for ranges of frames.
- If the search's clip is ever out of bounds, `shrink` returns one that keeps every bit, and only its size shows it. A large clip that's right is better than a failed export.
- Joints don't scale.
- An offset only trembles if it stays within its limit of the middle of its range, and such offsets together move no marker by more than a quarter of its tightest tolerance. Then it's stored once, even if that's next to the fixed offset.
- Offsets are compared as numbers, so 0 and -0 are the same offset, and one may come back as the other.
- A clip that stores offsets is saved as version 2 of the format, which an older game refuses as an unknown version. A loop of two or more frames is version 4, which an older game refuses too. Any other clip is still version 1.
- Closing a loop loosens no limit. Its one pose has to be in bounds at both the first frame and the last, so ends that are under 5 degrees apart can still be refused.
- A joint that ends more than 5 degrees from where it began is named ahead of any other reason that a loop can't be closed, but after markers or an angle that make no sense.
- Closing only changes a clip's first and last frames, and leaves a constant rotation or offset constant. So travel that only trembles is still stored once.
- A plant only holds a marker tighter if its tolerance is under the marker's own. A joint that's held at both ends, by one marker or by two, is halfway in the planted pose, even if one plant is the tighter.
- A joint whose ends are just close enough, but have no F32s to meet at, is refused for its angle or its slide's limit. That's if nothing is really too far apart.
- An offset goes halfway as a whole. If a limit keeps it from that, its travel and its other parts may be away from their shrunk ends too.
- Where a limit has room for only some joints to be halfway, those nearer the leaves get it first.
- A Drift's `breach_count` only counts markers. An offset that's over its limit shows in `offset_distance`.
- A quaternion that doesn't have a length of 1 is scaled to it, and the result, as F32s, counts as the true rotation. One that's 0 or isn't finite is refused.
- A sampled quaternion may have the opposite sign to the one that was given, which is the same rotation.
- Drift is measured in F64s from the sampled rotations and offsets. A game that places its joints in F32s adds its own rounding.
- Any tolerance from 0 to infinity is accepted. One that's too tight for keys keeps the joints above that marker exact, for the whole of each 64-frame segment that it touches.
- Between frames, quaternions are blended in a straight line and then scaled, so a fast turn isn't quite even. A quarter of the way along, a step of 30 degrees is 0.03 degrees behind, and one of 90 is 0.9 behind.
- Where plants overlap, the tightest applies. A plant that reaches outside the clip is refused, and one that covers no frames changes nothing.
- A skeleton may have several roots, but needs at least one joint. An animation may have no frames.
- A file with more than 2^53 frames is refused as malformed, since a time couldn't name them all. So is one that would sample as NaN at any frame.
- Markers and sliding joints' limits aren't stored in the clip.
- The same input gives the same bytes on any number of cores.
