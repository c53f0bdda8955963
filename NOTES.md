# Notes

## Rules that must always hold
1. At every original frame, each marker is within its own tolerance of where I animated it, and within that of any plant there. That's with every saving on the rotations and offsets above it in place, however far the character is from the origin.
2. At every original frame, each joint is within my angle limit of where I animated it, whether or not a marker sees it. That's a quarter of a degree unless I give another. So from one frame to the next, no joint turns more or less than I animated by over twice that limit, apart from the rounding of F64s.
3. At every original frame, no sliding joint's offset is farther from mine than the limit that I gave it. A part of an offset (x, y or z) that's the same at every frame comes back exactly.
4. The clip has exactly my joint tree and my number of frames, also after it's saved and loaded.
5. I can sample any frame, in any order, without unpacking the others, and I always get the same pose.
6. A saved file of any version loads with the same poses.
7. A damaged file is refused, and never crashes my game. No file that loads gives an offset that isn't finite, at or between frames.
8. A loop's last frame has exactly its first frame's rotations, and its offsets too, apart from travel. That's number for number, also after it's saved and loaded.
9. A loop is closed if its last frame repeats its first exactly, apart from travel and quaternions' signs. It's also closed if the planted pose that README.md describes keeps every limit, apart from rounding, and no joint is over 5 degrees.
10. Closing never takes a joint away from halfway between its shrunk ends unless a limit needs it. A rotation or an offset is elsewhere only if putting it there, with the rest of the seam as it is, would break a limit or come within rounding of one.
11. When I'm told that a joint or a marker can't meet, its own ends really are too far apart, or within rounding of that.

## Other rules that a user would notice
### What you give it
- A skeleton may list its joints in any order, and may have several roots. A root's offset is in the character's space. An animation may have no frames.
- Joints don't scale.
- A quaternion that doesn't have a length of 1 is scaled to it, and the result, as F32s, counts as the true rotation.
- Any tolerance from 0 to infinity is accepted. One that's too tight for keys keeps the joints above that marker exact, for the whole of each 64-frame segment that it touches.
- Where plants overlap, the tightest applies. A plant that reaches outside the clip is refused, and one that covers no frames changes nothing.
- With a `max_angle` of pi or more, only the markers judge a rotation.

### Shrinking and sampling
- An offset only trembles if it stays within its limit of the middle of its range, and such offsets together move no marker by more than a quarter of its tightest tolerance. Then it's stored once, even if that's next to the fixed offset.
- Offsets are compared as numbers, so 0 and -0 are the same offset, and one may come back as the other.
- A sampled quaternion may have the opposite sign to the one that was given, which is the same rotation.
- Between frames, quaternions are blended in a straight line and then scaled, so a fast turn isn't quite even. A quarter of the way along, a step of 30 degrees is 0.03 degrees behind, and one of 90 is 0.9 behind.
- `constant_count` only counts rotations.
- Each marker costs time at every joint above it, and each plant at every frame that it covers.
- Drift is measured in F64s. A game that places its joints in F32s adds its own rounding.

### Loops
- Markers or an angle that make no sense are refused ahead of any reason that a loop can't be closed.
- A loop is also closed if either end's pose is within half of every limit at the other end, and no joint is over 5 degrees.
- Where the limits have room, travel stays as it's shrunk. A time beside the first frame or the last is blended with the seam.
- Closing costs 16 bytes for each joint that moves, 13 to 25 more if its offset does, and at most a byte for the clip. It usually takes a few passes over the joints, and naming a marker in a conflict takes a few for each doubling of the markers.
- Closing leaves a constant rotation or offset constant. So travel that only trembles is still stored once.
- A plant only holds a marker tighter if its tolerance is under the marker's own. A joint that's held at both ends, by one marker or by two, is halfway in the planted pose, even if one plant is the tighter.
- A joint whose ends are just close enough, but have no F32s to meet at, is refused for its angle or its slide's limit. That's if nothing is really too far apart.
- An offset goes halfway as a whole. If a limit keeps it from that, its travel and its other parts may be away from their shrunk ends too.
- Where a limit has room for only some joints to be halfway, those nearer the leaves get it first.

### Files
- A loop of two or more frames is saved as version 4 of the format. Any other clip is version 2 if it stores offsets, and otherwise version 1. A version that the game's clipshrink doesn't know is refused.
- A file with more than 2^53 frames is refused as malformed, since a time couldn't name them all. So is one that would sample as NaN at any frame.
- Markers and sliding joints' limits aren't stored in the clip.
