# Edit List Take Tracer

Reads an episode's edit decision list against the script supervisor's log. It reports the takes that were used, the uses of faulty takes and the scenes left out, and lists the source ranges that must be kept, merged and with spare frames at each end.

    stet build -o take-tracer
    ./take-tracer example/cut.edl example/log.csv --rate 29.97 --out keep.csv

That prints [example/report.txt](example/report.txt), and writes the same file as [example/ranges.csv](example/ranges.csv).

| Option | |
|-|-|
| `--rate FPS` | 23.976, 24, 25, 29.97, 30, 50, 59.94 or 60. It's required, since an edit list doesn't give it. |
| `--spare N` | Spare frames at each end of a range. The default is 12. |
| `--stock LIST` | Passes over music, effects and titles, as [below](#passing-over-music-effects-and-titles). |
| `--out FILE` | Also writes the ranges as CSV, in UTF-8 with a byte-order mark, which Excel needs to read Korean. The report has them either way. |

An `M2` line rounds its speed to a tenth of a frame each second. If the editor set a speed that isn't a whole percentage, as fit-to-fill does, it's read as written, and the clip may really run a little further. To cover that, **allow one spare frame for every 20 seconds, or part of that, for which such a clip plays,** including its dissolves. The default of 12 covers 4 minutes. Frames that are in no logged take are kept, but get no spare frames, since nothing says where their take ends.

It exits with 1 if the cut uses a faulty take, or if a line that isn't stock uses frames that are in no logged take, as the example does, and otherwise with 0. Either way the list is complete. It exits with 2 for input that it refuses, which leaves an earlier CSV file as it was, and with 3 if output couldn't be written, or 141 if that's because a pipe was closed.

## The files
Both inputs are UTF-8. Everywhere, an out timecode is the first frame *after* a range. In reels, cards, names, clips and `--stock`, only A to Z match their lower case, so `café` isn't `CAFÉ`.

**The edit list** is CMX 3600: cuts, dissolves, wipes and keys, `M2` lines for speed changes, freezes and reversed clips, and drop-frame or non-drop timecode. An event's reel is its camera card, or else the line is traced to one, as below.

**The log** has commas, tabs, semicolons or bars between its cells, and a row for each take on each card. Its first row names the columns, in any order, and shows which separator it uses. Other columns are ignored.

| Column | Also | |
|-|-|-|
| `scene` | 씬, 신, 장면 | A row with no take, card or timecodes lists a scene that wasn't shot. |
| `shot` | cut, 컷 | Optional |
| `take` | 테이크 | |
| `card` | reel, roll, 카드, 롤 | The card's name |
| `in` | tc in, start, 시작 | A timecode, such as 10:04:30:12 |
| `out` | tc out, end, 끝, 종료 | It may be after midnight. |
| `status` | 판정, 상태 | Faulty: NG, N.G., N/G, faulty, bad, 엔지, 불량. Not faulty: OK, good, keep, hold, 오케이, 킵, or blank. |
| `note` | notes, 비고, 메모 | Optional. It's shown with each use of a faulty take. |
| `clip` | clip name, 클립 | Optional. It names the take's file. A cell may be blank, and takes may share a file. The ranges then have it as their last column, in the report and the CSV file. |

**Ditto marks aren't filled in.** A log is refused, with the row's line, if a scene, shot, take, card or clip cell is just `〃`, `"`, `”` or `상동`, spaces aside. Anything else, such as `same` or `〃〃`, is taken for a name. Notes and ignored columns may have these marks, but there a `"` has to be quoted as a spreadsheet does it, `""""`.

A bare `"` opens a quoted cell. A quoted cell may have several lines, but then it must have fewer separators than there are between the headings: with seven columns, at most five commas. Otherwise the log is refused, since a quote may be unclosed. That goes for ignored columns too. It's also refused if one of those lines is a complete row whose take or scene would be lost. The report shows each line break in a cell as one space.

## Tracing lines to their cards
A list often gives `AX` as the reel, with `* FROM CLIP NAME: A001C002_270105.mov` below, or gives `A001C002` as the reel. Such a line is traced to its card by its name.

**A line's name**
- Black, or a reel that's a card in the log, stays as it is, whatever the comments say.
- Any other reel but AX is its line's name.
- An AX line is named by its event's comments, with or without their `*`. `TO CLIP NAME:` names dissolve and wipe lines, `KEY CLIP NAME:` key lines other than the background, and `FROM CLIP NAME:` the rest. A blank name is none, and a line with two different names fits no card. `REEL x IS CLIP y` is ignored.
- In an event with an AX dissolve or wipe, an AX `C` line that shares no channel with any dissolve or wipe there may be either side's, as sound that comes in early is. It counts as having two different names, unless `TO CLIP NAME:` gives the name that it already has. So it fits no card, is never stock, and is under "Not traced to a card" by its `FROM CLIP NAME:`. That's so even if it really is the outgoing clip's, or if there's no `TO CLIP NAME:`. Its frames are kept, but they get no spare ones, and nothing says whether their take is faulty. To have it on its card, write that as its reel. A line with no name stays as it is, and a `C` line that shares even one channel with a dissolve or a wipe is taken for the outgoing clip's.

**Which cards fit a name**
1. Each card with a take whose clip is that name, and which holds the line's source in, or any frame between its source times.
2. If there are none, each logged card that's the whole name, or begins it and is followed by `C` or `_C` and a digit.

Names, clips and cards are compared here without the case of A to Z, and without an extension. That's a final dot and one of these, in either case: mov, mp4, m4v, mxf, avi, mkv, mts, m2ts, r3d, braw, crm, nev, ari, arx, dng, dpx, exr, wav, bwf, aif, aiff, mp3. Any other ending is part of the name, so `0105.A` and `0105.B` are two cards. That goes for other kinds of file too: `C1.png` doesn't fit a clip that's logged as `C1`, and `logo.png` and `logo.tif` are two different names. `A001C002.png` still fits card A001, by how it begins.

A line that exactly one card fits is on that card in the whole report, and its timecodes alone say which of the card's takes it uses. `M2` lines, split edits and outgoing lines still go by the reel as written. A line that has no such card, and whose reel isn't black or logged, stays under its reel, or under a name such as `AX (line 5)`, so its frames are kept, but are in no logged take. The section "Not traced to a card" lists each such AX line that has a name, and each other line that several cards fit, with those cards. It's only printed if it has rows, and doesn't itself change the exit code.

**A render or a sound file that's named like a camera's file is taken for that file.** So `A001C002_graded.mov` and `A001C002.wav` are both traced to card A001, and are listed as its frames.

## Passing over music, effects and titles
No script supervisor logs this stock material, so it would fill the report and hide a take that's really missing from the log. Name it with `--stock`, in quotes so that the shell leaves each `*` alone:

    ./take-tracer example/cut.edl example/log.csv --rate 29.97 --stock 'MUSIC,SFX*,*.wav'

- The list has one or more entries with commas between them. Spaces around an entry are dropped. An empty entry is refused, and one that matches nothing is fine. If `--stock` is given more than once, only the last counts.
- An AX line goes by its name, as first written. One that has no name, or two different ones, is never stock. Any other line goes by its reel, whatever its comments say. No line goes by the card that it's traced to.
- An entry has to match that whole name or reel, extension included. The case of A to Z doesn't count. Each `*` stands for any characters, or none, and no other character is special.

A stock line's frames stay in "Ranges to keep" and in the CSV file. Otherwise the report says nothing of it, and it doesn't affect the exit code. Each section counts the rows that remain.

An entry may also match a line from the shoot, as `*.wav` does `A001C002.wav`. **If that line uses a faulty take, the use is still reported, and the exit code is 1.** A scene that it uses isn't called left out.

## Limits
**These pass with no warning:**
- A file from a card that isn't logged is taken for a logged one that has the same name and timecodes. That can happen with cameras that start every card at `C0001.MP4`.
- `--stock '*.wav'` hides a picture if its event names `C009C001.wav` and then `C009C001.mov`, since both lines go by the first name. Its frames are still kept.
- A wrong `--rate` is accepted if the timecodes exist at that rate. A speed change may then have too few frames kept.
- If two lists are joined, and the first ends with the event number that the second begins with, those are read as one event. A line may then get the other list's name, and its card.
- A blank status isn't faulty, even under another camera's NG for the same take, as a merged cell would leave it.
- In a log of several episodes, scenes that have one number are one scene. So none is reported as left out if any is used.

**These are refused:**
- A reel can't be both drop-frame and non-drop, even if it's stock.
- A cell such as `5" lens` has to be quoted, as `"5"" lens"`.
- A note with `boom, left` on one line and `plane` on the next looks like an unclosed quote if the columns end with `note,card`. Making the note the last column avoids that.
- A time in the log can't be one that its drop-frame card skips, such as 10:05:00:00, even if the cut doesn't reach it.
- UTF-16, which Excel saves as "Unicode Text", isn't read. The message's advice about CP949 doesn't fit it, so use `iconv -f UTF-16 -t UTF-8`.

[NOTES.md](NOTES.md) has the rules that must always hold, and the finer ones.

## What's proved
These hold for every report that the command prints. They start from the lines and rows once they've been read, and end at the report's lists, before those are laid out as text. [src/rules.stet](src/rules.stet), [src/report.stet](src/report.stet) and [src/tracing.stet](src/tracing.stet) have their exact wording.

**Nothing that's shown is missed**
- Each frame that a clip shows is in a listed range on that clip's card, with all the spare frames that its take has room for. That holds across midnight, and in whatever order the events are listed.
- If that frame is in a faulty take, it's among the uses of faulty takes, even if the clip is stock.
- If it's in any take, the take is reported as used by that clip, unless the clip is stock and the take isn't faulty.
- If it's in no take and the clip isn't stock, it's reported as in no logged take, with that clip, even if a stock line has the same frame.

A clip "shows" what it plays at the speed that was read from its `M2` line, or at normal speed if it has none. If it may have several speeds, it shows the frames of each. Both sides of a dissolve or a wipe play until that ends, and [NOTES.md](NOTES.md) says which clips those are. Under one, a clip that may have no `M2` line also runs on from its source out, at the speed that its lengths imply.

**Where a line's source times reach further than its speed does, keeping and reporting the extra frames is only tested.** A line with 8 seconds of source in 4 of program, and no `M2` line, has all 8 kept, but the proof covers the first 4.

**Nothing else is counted**
- A frame only counts as used if a clip on its card passes it while on screen, or has it between its source times, or runs on to it from them under a transition.
- No clip stays on screen past its out for longer than the list's longest transition.
- A clip that isn't found to be unclear has only one speed. With no `M2` line, it uses just the frames that it shows. With one, it stays within about 5 frames of those that it passes, or more if it's fast or long.
- If such a clip has an `M2` line, its source and program lengths differ, and no transition plays past its out, each frame that it uses is between its source times, or between its first and last frames on screen.
- Each listed frame is used, or is a spare frame of a used one in the same take. So no spare frame is past either end of a take, or is there because of another card.
- Each reported use of a take has only used frames of that take, and is only called faulty if the take is.

**Tracing**
- A line is moved to a card just if that card fits its name and no other does. So timecodes alone never choose a card, and a line never leaves a logged card.
- Tracing changes nothing else about a line. It shows the same frames, so they're all listed, under the card that it's now on.

**Stock**
- What's proved here of the ranges holds whatever `--stock` is, since they're worked out without it.
- Each frame that's reported as in no logged take is in none, and is used by a line that isn't stock. No stock line is named there, or as using a take that isn't faulty.

**The lists**
- The ranges are in order and merged, and no timecode is listed twice for a card. Each has a row with its card, its in and its out.
- A scene is left out exactly when none of its takes is found to be used, by a stock line or any other, and then no frame of it is shown.
- A log is refused if two takes on a card share a timecode.
- The hours, minutes, seconds and frames worked out for a frame name that frame, in drop-frame timecode too.
- Nothing is saved or printed as a report unless both files were accepted. What's printed is then their report, and `--out` is saved from the same one.

## What's only tested
- That valid input is accepted. The proofs say nothing of a run that's refused.
- Reading the two files. That includes which clip an `M2` line is about, which lines of a split edit borrow its speed, the speed that a rounded one stands for, which channels a track has, each line's reel and name, which lines may be either side's, which card it's on if it isn't traced, which names are one scene, when a source out is on the day before its in, the log's separator, that a ditto mark is refused, that a stray quote loses no row, and that a line that can't be understood stops the run.
- How tracing compares names, without their case or extension, that any other ending tells them apart, how it compares a drop-frame line's timecodes with a take's, and which lines are reported as not traced.
- Which lines are stock, including that none is without `--stock`, and that the printed ranges and the CSV file are the same with `--stock` as without.
- Which clips are in the unclear rows, that stock lines are left out of those and of the untraced rows, and just where a speed change stops when its line doesn't say.
- The layout of the report, the text of each timecode, the rows' other cells, that the CSV file has its byte-order mark and the list's rows, and the exit code.
- That a failed save leaves the old file whole.

Whole reports are compared with a model that plays made-up cuts one frame at a time. It draws every rate, drop-frame and non-drop timecode, three tracks with two names each, filler and true source outs, dissolves with and without an outgoing line, split edits, speed changes with no `M2` line, reels that name a file, a card of stock, and events in any order. Its clips are at most 12 frames long. Two more tests draw speed changes of up to 40,000 frames, and check only that no frame is lost at a whole percentage, or beyond the advised spare frames at any other speed. The frames of wipes, keys and lists that mix drop-frame with non-drop have only example tests. So do the exact frames where an `M2` line fits two lines, or where a line whose lengths differ borrows a speed. A second model checks which cards fit each line of made-up lists, with AX lines and a clip column. A third checks how an entry of `--stock` matches, and lists whose stock lines share cards with others are compared with the same lists without those lines. Other tests draw names' endings, events whose lines may be either side's, and logs with each separator, and try `M2` lines around the timecodes that drop-frame skips.

A proof can't say that an editing system means what [NOTES.md](NOTES.md) takes it to mean, and no list from a real one was at hand to try. 10,000 events and 10,000 takes run in about a second, traced or not, and the time grows with their product, and with that of the events and the transitions.
