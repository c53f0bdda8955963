# Reviews

## 2027-01-07, at fa5a121
One small bug: a refused loop can blame the wrong joint or marker. I found no wrong clip, lost data or panic.

### What I tried
- 300,000 generated rigs, through `shrink` and `shrink_loop`, saved, loaded and judged by a separate checker with matrices. They had 1 to 151 frames, half turns, flipped signs, quaternions that aren't units, slides, plants at both ends, bones from 1e-42 to 1e35, roots up to 1e37 away, and limits from 0 to infinity. Every exact repeat was closed, blends were halfway, and `shrink` never fell back to keeping every bit. Every limit held, apart from one drift that's the size of an F64's rounding (2e-58 on bones of 1e-42).
- 10,000 of those rigs have the same bytes and end poses from `shrink` as before there were loops.
- Three files, one of each version, cut at every length, doubled, and with each byte changed to every value. All were refused. With the checksum mended, those that loaded gave unit rotations and finite offsets.
- The demo's walker with one argument changed at a time. Signs, the markers' order and repeated markers don't change its size.
- 20,000 joints as a chain, a star and separate roots, and 2 million frames with 200,000 plants, each in under a second. 10,000 markers took 4 s, and a rope of 500 marked joints took 6 s.

The small rigs below have 101 frames, numbered f, the default `max_angle`, and a root with one child, both at (0, 0, 0). Each joint is turned 0.5 × sin(2πf / 100) + gap × f / 100 about y. The walker is that of the ticket's case 4, with its plants, and a gap is added to a joint's own turn in the same way.

### Bug
**1. A refused loop can name a joint or a marker that isn't at fault.** Refusing is right in each case, but the animator is sent to mend the wrong thing.
- *A joint.* The root's gap is 0.4 degrees, and the child's is 2 degrees. A marker on the child at (0.03, 0, 0) has a tolerance of 0.001, and a plant of 0.0001 for frames 81..101.
  - Right answer: `:loop_breaks_max_angle(1)`. README.md gives that refusal for a joint whose ends are over half a degree apart, and only the child's are. With the child's gap taken out, the loop closes.
  - It gave `:loop_breaks_max_angle(0)`. With the root's gap taken out, it's still refused.
- *A marker.* The gaps are 0.0005 and 0.003 radians. Markers 0 and 1 are on the root and the child, each at (1, 0, 0) with a tolerance of 0.001. Marker 0 has a plant of 0.0001 for frames 0..20.
  - Right answer: `:loop_breaks_tolerance(1)`, since that marker's ends are 0.0035 apart and can't meet. Marker 0's can: with marker 1's tolerance at 1, the loop closes.
  - It gave `:loop_breaks_tolerance(0)`. With marker 0's tolerance at 1 and no plant, it's still refused.
- *The walker,* without the right foot's plant at frames 99..101. The hips have a gap of 0.0005 radians about x, and the right elbow (joint 35) has 0.3 degrees about x. It names marker 1, the left heel, though it's the right hand that can't meet. Without the elbow's gap, the loop closes.

### For the owner to decide
README.md or the ticket allows each of these, but they could hurt.
1. **Should more loops be closed?** README.md says that one may be refused if "two limits pull different ways". That happens with a planted foot and room to spare.
   - Take the walker without that last plant, with gaps of 0.0008 radians about x in the hips, and 0.4 degrees about z in the left wrist (joint 13). It's refused for the left heel. Yet frame 0's pose, with the wrist halfway, does for both ends: `measure` finds no breach, at most 0.76 mm of 1 mm, and 0.2 degrees of 0.25.
   - So is the second rig above, with gaps of 0.0006 and 0.0007. A pose exists that moves no marker by more than 0.66 mm.
2. **Should a loop be allowed to loosen a limit at its seam?** With all of its plants, the walker has a foot down at each end, and it's refused once the hips end 0.017 degrees off (0.0003 radians about x). That's as much as the noise in bench/library's capture.
3. **Should a bob that just misses the thousandth count as travel?** It's accepted without a word, and twitches by more than it was animated to. Add 0.00007 × f / 100 to x in the ticket's case 5, and the loop's two x's are 0.00032 apart, the other way round. With 0.00005, they meet.

## 2027-01-07, a second review, at edd48a5
One small bug: closing a loop can add a twitch that the clip didn't have. I found no broken limit, lost data or panic. The code hasn't changed since the review above, so its bug is still open.

### What I tried
- How a loop moves as it comes round, beside the same clip from `shrink`.
- 120,000 small loops with gaps, half of them in a run with plants, at 1 mm. Wherever one was refused, the halfway pose needed at least 93% of a limit. Of the 100,639 that closed, none was refused with a looser angle or its markers in reverse order. One was with its tolerances doubled, 2 with a marker dropped, and 9 when played backward.
- 150 loops with travel, built with AVX-512, without it, with `--dev` and as JavaScript. All four gave the same bytes, poses and blends. Times a hair from a whole frame, down to 1e-300, gave that frame's pose.
- Walkers of 0 to 600 frames, saved with a `max_angle` of 2 degrees by four older versions, back to 0d96245. They have today's bytes, and load with the same poses.
- The walker between frames, where no limit applies. Against the original blended, no marker passed the looser of its two frames' tolerances.
- The walker shrunk from its own clip, in other units, with its joints in reverse order, and 200 times at once, in tasks and on threads. Then at 6,000 frames, with sweeps of the tolerance, the angle, the slides' limits and the distance from the origin. None of those took over 0.4 s, and 2,000 markers over 3,000 frames took about 3 s.
- slow/importer.sh, which passes.

The rig below has 101 frames, numbered f, and a root with one child, both at (0, 0, 0). The root is turned 0.5 × sin(2π × (f mod 100) / 100 + 1) about y. Its marker at (1, 0, 0) has a tolerance of 0.001, and a plant of 0.0001 for frames 0..20. The child has no marker, and rests unturned but for its swings. A swing from frame s turns it 0.4 × sin(π × (f - s) / 20) about y, for s < f < s + 20.

### Bug
**1. `shrink_loop` can make a resting joint flick out and back each time that the clip comes round, where `shrink` keeps it still.** The flick is within `max_angle` and the limit on jumps. But a twitch at that moment is what the ticket asks to be rid of, and here asking for a loop causes it.
- *The rig,* with swings from frames 20 and 70. Its last frame repeats its first exactly.
  - Right answer: the child is still from frame 97 round to frame 3. It's animated so, and `shrink` has it so, at 0.196 degrees throughout. Leaving it there closes the loop too, and `measure` finds that in bounds.
  - It gave 0.196 degrees at frame 99, 0 at frames 100 and 0, and 0.196 at frame 1. With a `max_angle` of 2 degrees the flick is 0.867 degrees, which is over twice the jump that the ticket complains of. Without the plant, which is on the root's marker, there's no flick.
- *The walker* of the review above, without the right foot's plant at frames 99..101, and with a gap of 0.0005 radians about x in the hips. Its head (joint 5) is given the child's two swings in place of its own motion. With the default `max_angle`, the head flicks by 0.196 degrees and back. `shrink` keeps it still there, and that's in bounds in the loop too.

### For the owner to decide
1. **Should a loop's jump be smoothed away, and not just moved?** README.md says that closing changes only the first and last frames, so the gap between the ends can turn up whole in the next step. Give the rig only its swing from frame 20. With `shrink`, the resting child jumps by 0.196 degrees from frame 100 to frame 0. With `shrink_loop`, it jumps by the same 0.196 from frame 0 to frame 1. Without the plant, it's two steps of 0.098.
