# Notes

## Open questions about the spec
The spec is a short brief. These are the choices that the owner is likeliest to want changed.

- **Which formats?** The cut is read as a CMX 3600 list, and the log as CSV. No real sample of either was given.
- **Is a take's out timecode its last frame?** It's read as the first frame after the take, as in the cut. If a log means the last frame, spare frames stop one frame early, which is the safe mistake.
- **What if an event can be read in two ways?** Editing systems disagree about the source times of a speed change, most of all in reverse. The frames of both readings count as used, and the report says so. Keeping too much costs disk space, but keeping too little loses a shot.
- **What if the cut uses frames that are in no logged take?** They're kept and reported. They get no spare frames, since nothing says where their take ends.
- **Does sound count?** Yes. A take that's only heard is kept, is reported if it's faulty, and keeps its scene off the list of those left out.

## Rules that must always hold
1. Every source frame that the cut uses is inside a listed range, including those under dissolves and speed changes.
2. Spare frames never run past either end of a take.
3. Identical timecodes on different cards are never confused.
4. The list is merged and has nothing needless: each frame in it is used or spare, and is listed once.
5. Every use of a faulty take is reported, even one frame under a dissolve.
6. A scene is reported as left out exactly when no frame of any of its takes is used.
7. A line that can't be understood stops the run. It's never skipped, and no list is written.
