# Notes

## Rules that must always hold
1. Every source frame that the cut uses is inside a listed range, including those under dissolves and speed changes. Where a clip has two readings, the frames of both count as used.
2. Spare frames never run past either end of a take.
3. Identical timecodes on different cards are never confused. An ending that isn't one of the listed extensions always tells two cards apart.
4. The list is merged and has nothing needless: each frame in it is used or spare, and is listed once.
5. Every use of a faulty take is reported, even if it's one frame under a dissolve, or only one of a clip's readings reaches it.
6. A scene is reported as left out exactly when no frame of any of its takes is used.
7. A line that can't be understood is never skipped: it stops the run, and no list is written. So a stray quote never makes a complete row of the log vanish. The row is read, or the run is refused.
8. A line is moved to a card only if its name fits that card and no other. Timecodes alone never choose a card, and a line that may be either side's of a dissolve or a wipe is never given one by a guess.
9. Tracing changes only a line's card. Every timecode that it would use untraced is still listed, under the card that it's now on.
10. `--stock` never changes the ranges, in the report or in the CSV file.

## Other rules
These are the ones that neither SPEC.md nor README.md gives.

**What counts as used**
- Sound counts. A take that's only heard is kept, is reported if it's faulty, and keeps its scene off the list of those left out.
- A key doesn't play on while it fades. Each layer uses the frames on its own line, whatever length follows its K.
- Editing systems disagree about the source times of a speed change, most of all in reverse. A clip with two such readings is reported as unclear, unless they differ by no more than rounding.
- A frame that may not be on screen counts as a use of its take, and isn't marked as a guess. So a speed change that stops at the very edge of a take can report a frame or so of the next take as used, and as faulty. There are three kinds:
  - The frames that a fast clip skips after the last one it shows, if its line doesn't say where it stops: its source out is a filler or disagrees with its `M2` line, or it's under a transition.
  - The one frame by which a reversed clip's source times and its `M2` line differ, as when its source out is the earlier time.
  - Those that a speed that was rounded up reaches beyond a true source out. For 024.0 at 23.976 fps, that's one for every 42 seconds.

**Speed changes and transitions**
- A speed change starts at its `M2` timecode, and moves at its speed over the true frame rate. So 060.0 at 29.97 fps is a little over double.
- A speed that's at most 0.05 below a whole percentage is read as that percentage, so 059.9 at 29.97 fps is double. Any other is read as written.
- It uses the frames from the first that it shows to the last, and those between its source times.
- Where its line doesn't say where it stops, as under a dissolve, it also uses each frame that it passes over, even in part. For that count, a speed that's at most 0.05 above a whole percentage is read as that percentage, so 048.0 at 23.976 fps is double.
- Its source out is ignored if it's only the source in plus the program length, with the `M2` timecode at the source in. The exception is normal speed, forward or back, where that may be the true out.
- With no `M2` line, a clip whose source and program lengths differ uses the longer, and is reported as unclear.
- Under a dissolve or a wipe, such a clip plays on at normal speed, or its outgoing line does. It also plays on from its source out at its source length over its program length, rounded up to a whole frame, and backwards if that out is before its in. So does one that only borrows a speed, or whose `M2` line may be another line's. A line with no program length has no such speed.
- A dissolve or a wipe lasts its whole length, even if its event is shorter. One with no clip to come from is refused, and so is one whose outgoing line ends before it or starts after it.
- A clip with two different `M2` lines uses the frames of both, and is reported as unclear.
- If both sides of a dissolve are on one reel, an `M2` line is about the side that can start at its timecode, or else the nearer. One that fits both is tried on both, from its own timecode, and they're reported as unclear. Neither borrows it as in a split edit. Either may really have none, so under a transition each also plays on at the speed that its lengths imply.
- An `M2` timecode that drop-frame skips goes to a non-drop line on its reel. It's refused if there's none, or if a drop-frame line is nearer.
- In a split edit, a line with no `M2` line of its own borrows the speed of each line of its event that has one, is on the same reel and shares no channel with it. It's kept at normal speed, and as if that `M2` line, forward or back, started at its own source in. It's reported as unclear.
- An outgoing line of no length may be at the speed of the clip before it, whether that comes from an `M2` line or from its lengths, so it's read both ways. It's reported as unclear unless it has an `M2` line of its own.
- A transition comes from each earlier line of its event that lasts until it starts and shares a channel with it. A is A1, AA is A1 and A2, B is A1 and V, and a name such as AA/V has both its parts.
- If its event has no earlier line with the same track name, it also comes from each clip that ends there on one of its channels, and from the line above it in that event, if that lasts until it starts.
- Events may be listed in any order, such as by reel.
- A clip that would play more than 24 hours of its source is refused.

**Cards and takes**
- Cards match by their whole names, and are printed in capitals. Scenes match whatever their case.
- BL, BLK and BLACK are black, and need no source. The log can't use these names, or AX, for a card.
- A line of spaces in the log is passed over, even above the headings.
- Spaces inside a ditto mark don't count either, so `상 동` is one. Its Hangul may be composed or not.
- Ranges are never merged across the end of a take, even if the next take starts on the next frame.
- A line of a quoted cell is a complete row if, read without its quotes, it has a cell for each heading and is a take or an unshot scene. If the other lines have no timecodes, they can't be told from a note, so the take is read, though perhaps with their scene, status or clip.

**Tracing**
- An event's comments are those from its first line to the next event's first line. Each names lines both above and below it. One that's above every event names nothing.
- A dissolve or a wipe with no `TO CLIP NAME:` has no name, and nor has a key's foreground with no `KEY CLIP NAME:`. Neither falls back on `FROM CLIP NAME:`.
- Names that differ only in case or extension, such as `A001C001.mov` and `a001c001.wav`, aren't "two different names". The line has the one that was written first.
- If `TO CLIP NAME:` gives two different names, a line that may be either side's isn't traced, even if one of them is its own.
- A take holds a line's frame if it has that timecode, whether or not either is drop-frame. Frames that a line only reaches by its speed or under a transition don't help to trace it.
- Only one extension is left out, and a blank clip cell fits no name.

**Stock**
- In an entry, as in a card, Hangul matches whether or not it's composed.
- Where stock lines and others share a card, "Used, but in no logged take" has just the others' frames and events. So its rows may be shorter than the ranges, and one range may have several.
- A stock line's use of a faulty take is under both "Uses of faulty takes" and "Takes used", as it is without `--stock`. A scene whose good takes only stock lines use may be named nowhere but in the ranges.
- A stock line still acts on other lines. A dissolve to it keeps the clip before it playing, and that clip's frames are reported.

**Timecodes**
- All sources run at the one `--rate`. 23.98 is accepted for 23.976.
- On an event line with a semicolon, the punctuation says which times are drop-frame. Otherwise the latest `FCM` line does for the source, and the first does for the program. With neither, they're non-drop.
- The log's times are counted as the cut counts that card. A card or a program that's given both ways is refused. A traced line counts for the card that it's traced to, and not for its reel. So one reel may be both, if its lines are traced to different cards.
- A reversed clip's source out that's more than 12 hours after its in is on the day before, unless the clip really lasts or plays that long. Without an `M2` line that reverses the clip, that's only so from 23 hours on, and the clip is reported as unclear.
- An out that's more than 12 hours before its in is on the next day. A card holds one day of timecodes, so a run of unlogged frames may be listed in two parts where that day ends.

**Output**
- `--out` can't name an input.
- In the CSV file, a cell that a spreadsheet would run as a formula gets a `'` in front.
