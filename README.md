# Edit List Take Tracer

When the editor of a television episode hands over the cut, someone has to check it against the shoot, and work out which parts of the camera cards to keep. This command does that for an assistant editor, or for anyone else who prepares the footage for finishing or for the archive.

It reads two files. The **edit decision list** comes from the editor, and says which frames of which source play at each point in the episode. The **log** comes from the script supervisor, and says where each take is on its camera card, and whether it was faulty. The command reports the takes that were used, the uses of faulty takes and the scenes that were left out. It also lists the source ranges that must be kept, merged and with spare frames at each end.

## An example
This list is [example/cut.edl](example/cut.edl). Each numbered line gives an event, a reel, a track, an edit type, the source's in and out, and the program's in and out. Event 004 is a dissolve, and the `M2` line plays event 005 at double speed.

```
TITLE: 한강의 밤 5회
FCM: DROP FRAME

001  A001     V     C        10:00:05:00 10:00:09:00 01:00:00:00 01:00:04:00
* FROM CLIP NAME: 1-1-1
002  B001     V     C        10:00:05:00 10:00:09:00 01:00:04:00 01:00:08:00
003  A001     V     C        10:00:09:10 10:00:19:10 01:00:08:00 01:00:18:00
004  A001     V     C        10:00:19:10 10:00:19:10 01:00:18:00 01:00:18:00
004  A002     V     D    015 23:59:58:00 00:00:02:00 01:00:18:00 01:00:22:00
005  A002     V     C        00:00:10:00 00:00:12:00 01:00:22:00 01:00:24:00
M2   A002       059.9                00:00:10:00
006  MUSIC    A     C        00:00:00:00 00:00:06:00 01:00:18:00 01:00:24:00
```

This log is [example/log.csv](example/log.csv). Two cameras shot scene 1, and the take on card B001 is marked NG, or faulty, because the boom was in view.

```
scene,shot,take,card,in,out,status,note
1,1,1,A001,10:00:00:00,10:00:20:00,OK,
1,1,1,B001,10:00:00:00,10:00:20:00,NG,붐 마이크 보임
2,1,1,A001,10:00:20:00,10:00:50:00,KEEP,
2,1,2,A001,10:02:10:00,10:02:40:00,OK,
3,1,1,A002,23:59:40:00,00:00:30:00,OK,밤 촬영
4,,,,,,,not shot
```

Build the program and run it, from the top of this project:

```
stet build -o take-tracer
./take-tracer example/cut.edl example/log.csv --rate 29.97 --out keep.csv
```

It prints this report:

```
한강의 밤 5회 (29.97 fps, 12 spare frames)

Uses of faulty takes: 1
  Event  Track  Program      Scene  Shot  Take  Card  In           Out          Note
  002    V      01:00:04;00  1      1     1     B001  10:00:05;00  10:00:09;00  붐 마이크 보임

Scenes left out: 2
  Scene  Takes logged
  2      2
  4      0

Used, but in no logged take: 1
  Card   In           Out          Events
  MUSIC  00:00:00;00  00:00:06;00  006

Unclear lengths or speeds, kept both ways: none

Takes used: 3
  Scene  Shot  Take  Card  Status  Events
  1      1     1     A001  ok      001 003 004
  1      1     1     B001  faulty  002
  3      1     1     A002  ok      004 005

Ranges to keep: 5
  Card   In           Out          Frames  Scene  Shot  Take
  A001   10:00:04;18  10:00:20;00  462     1      1     1
  A002   23:59:57;18  00:00:02;12  144     3      1     1
  A002   00:00:09;18  00:00:14;12  144     3      1     1
  B001   10:00:04;18  10:00:09;12  144     1      1     1
  MUSIC  00:00:00;00  00:00:06;00  180
```

Event 002 uses the faulty take, scenes 2 and 4 aren't in the cut, and the music isn't in the log. The first range has 12 spare frames at its start, and stops where its take ends. The ranges are also saved in keep.csv, which is then the same as [example/ranges.csv](example/ranges.csv).

## How far to trust it
It's proved, for any list and log once they've been read, that each frame that a clip shows is in a listed range on that clip's card, that no spare frame is outside its take, and that each shown frame of a faulty take is reported. Reading the two files and laying out the report are only tested. No list from a real editing system was at hand to try. [What's proved](#whats-proved) and [What's only tested](#whats-only-tested) have the details, and [Limits](#limits) has the mistakes that the program can't notice. [NOTES.md](NOTES.md) has the rules that must always hold, and the finer ones that aren't here.

## Options and exit codes
| Option | What it does |
|-|-|
| `--rate FPS` | Gives the frame rate: 23.976, 24, 25, 29.97, 30, 50, 59.94 or 60. It's required, since an edit list doesn't give it. |
| `--spare N` | Sets how many spare frames are kept at each end of a range. The default is 12. |
| `--stock LIST` | Passes over music, effects and titles, as [below](#passing-over-music-effects-and-titles). |
| `--out FILE` | Also writes the ranges as CSV, in UTF-8 with a byte-order mark, which Excel needs to read Korean. The report has them either way. |

| Exit code | What it means |
|-|-|
| 0 | Nothing needs attention. A scene that's left out is the editor's choice, so it doesn't count. |
| 1 | The cut uses a faulty take, or a line that isn't stock uses frames that are in no logged take. The example does both. The report and the ranges are still complete. |
| 2 | The input was refused. An earlier CSV file is left as it was. |
| 3 | The output couldn't be written. If that's because a pipe was closed, the code is 141. |

## The files
Both inputs are UTF-8. Everywhere, an out timecode is the first frame *after* a range. In reels, cards, names, clips and `--stock`, only A to Z match their lower case, so `café` isn't `CAFÉ`.

**The edit list** is CMX 3600: cuts, dissolves, wipes and keys, `M2` lines for speed changes, freezes and reversed clips, and drop-frame or non-drop timecode. An event's reel is its camera card, or else the line is traced to one, as below.

**The log** has commas, tabs, semicolons or bars between its cells, and a row for each take on each card. Its first row names the columns, in any order, and shows which separator it uses. Other columns are ignored.

| Column | Other headings | About it |
|-|-|-|
| `scene` | 씬, 신, 장면 | A row with no take, card or timecodes lists a scene that wasn't shot. |
| `shot` | cut, 컷 | It's optional. |
| `take` | 테이크 | |
| `card` | reel, roll, 카드, 롤 | It's the card's name. |
| `in` | tc in, start, 시작 | It's a timecode, such as 10:04:30:12. |
| `out` | tc out, end, 끝, 종료 | It may be after midnight. |
| `status` | 판정, 상태 | A take is faulty if this is NG, N.G., N/G, faulty, bad, 엔지 or 불량. It isn't if this is OK, good, keep, hold, 오케이, 킵 or blank. |
| `note` | notes, 비고, 메모 | It's optional, and is shown with each use of a faulty take. |
| `clip` | clip name, 클립 | It's optional, and names the take's file. A cell may be blank, and takes may share a file. The ranges then have it as their last column, in the report and the CSV file. |

**Ditto marks aren't filled in.** A log is refused, with the row's line, if a scene, shot, take, card or clip cell is just `〃`, `"`, `”` or `상동`, spaces aside. Anything else, such as `same` or `〃〃`, is taken for a name. Notes and ignored columns may have these marks, but there a `"` has to be quoted as a spreadsheet does it, `""""`.

A bare `"` opens a quoted cell. A quoted cell may have several lines, but then it must have fewer separators than there are between the headings: with seven columns, at most five commas. Otherwise the log is refused, since a quote may be unclosed. That goes for ignored columns too. It's also refused if one of those lines is a complete row whose take or scene would be lost. The report shows each line break in a cell as one space.

## Tracing lines to their cards
A list often gives `AX` as the reel, with `* FROM CLIP NAME: A001C002_270105.mov` below, or gives `A001C002` as the reel. Such a line is traced to its card by its name.

**A line's name**
- Black, or a reel that's a card in the log, stays as it is, whatever the comments say.
- Any other reel but AX is its line's name.
- An AX line is named by its event's comments, with or without their `*`. `TO CLIP NAME:` names dissolve and wipe lines, `KEY CLIP NAME:` key lines other than the background, and `FROM CLIP NAME:` the rest. A blank name is none, and a line with two different names fits no card. `REEL x IS CLIP y` is ignored.

**A line that may be either side's**

Sound often comes in before the picture dissolves, on a line of its own. The list doesn't say whether that line belongs to the outgoing clip or to the incoming one, and the program doesn't guess.
- This applies to an AX `C` line in an event that has an AX dissolve or wipe, if it shares no channel with any dissolve or wipe there. One that shares even one channel is taken for the outgoing clip's, and one that has no name stays as it is.
- The line counts as having two different names, unless `TO CLIP NAME:` gives the name that it already has. That's so even if it really is the outgoing clip's, or if there's no `TO CLIP NAME:`.
- So it fits no card, is never stock, and is under "Not traced to a card" by its `FROM CLIP NAME:`.
- Its frames are kept, but they get no spare ones, and nothing says whether their take is faulty.
- To have it on its card, write that card as its reel.

**Which cards fit a name**
1. Each card with a take whose clip is that name, and which holds the line's source in, or any frame between its source times.
2. If there are none, each logged card that's the whole name, or begins it and is followed by `C` or `_C` and a digit.

Names, clips and cards are compared here without the case of A to Z, and without an extension. That's a final dot and one of these, in either case: mov, mp4, m4v, mxf, avi, mkv, mts, m2ts, r3d, braw, crm, nev, ari, arx, dng, dpx, exr, wav, bwf, aif, aiff, mp3. Any other ending is part of the name, so `0105.A` and `0105.B` are two cards. That goes for other kinds of file too: `C1.png` doesn't fit a clip that's logged as `C1`, and `logo.png` and `logo.tif` are two different names. `A001C002.png` still fits card A001, by how it begins.

A line that exactly one card fits is on that card in the whole report, and its timecodes alone say which of the card's takes it uses. `M2` lines, split edits and outgoing lines still go by the reel as written. A line that has no such card, and whose reel isn't black or logged, stays under its reel, or under a name such as `AX (line 5)`, so its frames are kept, but are in no logged take. The section "Not traced to a card" lists each such AX line that has a name, and each other line that several cards fit, with those cards. It's only printed if it has rows, and doesn't itself change the exit code.

**A render or a sound file that's named like a camera's file is taken for that file.** So `A001C002_graded.mov` and `A001C002.wav` are both traced to card A001, and are listed as its frames.

## Passing over music, effects and titles
No script supervisor logs this stock material, so it would fill the report and hide a take that's really missing from the log. Name it with `--stock`, in quotes so that the shell leaves each `*` alone:

    ./take-tracer example/cut.edl example/log.csv --rate 29.97 --stock 'MUSIC,SFX*,*.wav'

- The list has one or more entries with commas between them. Spaces around an entry are dropped. An empty entry is refused, and one that matches nothing is fine. If `--stock` is given more than once, only the last counts.
- An AX line goes by its name, as first written. One that has no name, or two different ones, is never stock. Any other line goes by its reel, whatever its comments say. No line goes by the card that it's traced to.
- An entry has to match that whole name or reel, extension included. The case of A to Z doesn't count. Each `*` stands for any characters, or none, and no other character is special.

A stock line's frames stay in "Ranges to keep" and in the CSV file. Otherwise the report says nothing of it, and it doesn't affect the exit code. Each section counts the rows that remain.

An entry may also match a line from the shoot, as `*.wav` does `A001C002.wav`. **If that line uses a faulty take, the use is still reported, and the exit code is 1.** A scene that it uses isn't called left out.

## Spare frames and speed changes
Frames that are in no logged take are kept, but get no spare frames, since nothing says where their take ends.

An `M2` line rounds its speed to a tenth of a frame each second. If the editor set a speed that isn't a whole percentage, as fit-to-fill does, it's read as written, and the clip may really run a little further. To cover that, **allow one spare frame for every 20 seconds, or part of that, for which such a clip plays,** including its dissolves. The default of 12 covers 4 minutes.

## Limits
**These pass with no warning:**
- A file from a card that isn't logged is taken for a logged one that has the same name and timecodes. That can happen with cameras that start every card at `C0001.MP4`.
- `--stock '*.wav'` hides a picture if its event names `C009C001.wav` and then `C009C001.mov`, since both lines go by the first name. Its frames are still kept.
- A wrong `--rate` is accepted if the timecodes exist at that rate. A speed change may then have too few frames kept.
- If two lists are joined, and the first ends with the event number that the second begins with, those are read as one event. A line may then get the other list's name, and its card.
- A blank status isn't faulty, even under another camera's NG for the same take, as a merged cell would leave it.
- In a log of several episodes, scenes that have one number are one scene. So none is reported as left out if any is used.

**These are refused:**
- A stock reel that's drop-frame on one line and non-drop on another stops the run, as any card does.
- A cell such as `5" lens` has to be quoted, as `"5"" lens"`.
- A note with `boom, left` on one line and `plane` on the next looks like an unclosed quote if the columns end with `note,card`. Making the note the last column avoids that.
- A time in the log can't be one that its drop-frame card skips, such as 10:05:00:00, even if the cut doesn't reach it.
- UTF-16, which Excel saves as "Unicode Text", isn't read. The message's advice about CP949 doesn't fit it, so use `iconv -f UTF-16 -t UTF-8`.

## What's proved
These hold for every report that the command prints. They start from the lines and rows once they've been read, and end at the report's lists, before those are laid out as text. [src/rules.stet](src/rules.stet), [src/report.stet](src/report.stet), [src/selection.stet](src/selection.stet) and [src/tracing.stet](src/tracing.stet) have their exact wording.

**Nothing that's shown is missed**
- Each frame that a clip shows is in a listed range on that clip's card, with all the spare frames that its take has room for. That holds across midnight, and in whatever order the events are listed.
- If that frame is in a faulty take, it's among the uses of faulty takes, even if the clip is stock.
- If it's in any take, the take is reported as used by that clip, unless the clip is stock and the take isn't faulty.
- If it's in no take and the clip isn't stock, it's reported as in no logged take, with that clip, even if a stock line has the same frame.

A clip "shows" what it plays at the speed that was read from its `M2` line, or at normal speed if it has none. If it may have several speeds, it shows the frames of each. Both sides of a dissolve or a wipe play until that ends, and [NOTES.md](NOTES.md) says which clips those are. Under one, a clip that may have no `M2` line also runs on from its source out, at the speed that its lengths imply.

**Where a line's source times reach further than its speed does, keeping and reporting the extra frames is only tested.** A line with 8 seconds of source in 4 of program, and no `M2` line, has all 8 kept, but the proof covers the first 4.

**Nothing else is counted**
- A frame only counts as used if a clip on its card passes it while on screen, or has it between its source times, or runs on to it from them under a transition.
- No clip stays on screen past its out for longer than the list's longest transition.
- A clip that isn't found to be unclear has only one speed. With no `M2` line, it uses just the frames that it shows. With one, it stays within about 5 frames of those that it passes, or more if it's fast or long.
- If such a clip has an `M2` line, its source and program lengths differ, and no transition plays past its out, each frame that it uses is between its source times, or between its first and last frames on screen.
- Each listed frame is used, or is a spare frame of a used one in the same take. So no spare frame is past either end of a take, or is there because of another card.
- Each reported use of a take has only used frames of that take, and is only called faulty if the take is.

**Tracing**
- A line is moved to a card just if that card fits its name and no other does. So timecodes alone never choose a card, and a line never leaves a logged card.
- Tracing changes nothing else about a line. It shows the same frames, so they're all listed, under the card that it's now on.

**Stock**
- What's proved here of the ranges holds whatever `--stock` is, since they're worked out without it.
- Each frame that's reported as in no logged take is in none, and is used by a line that isn't stock. No stock line is named there, or as using a take that isn't faulty.

**The lists**
- The ranges are in order and merged, and no timecode is listed twice for a card. Each has a row with its card, its in and its out.
- A scene is left out exactly when none of its takes is found to be used, by a stock line or any other, and then no frame of it is shown.
- A log is refused if two takes on a card share a timecode.
- The hours, minutes, seconds and frames worked out for a frame name that frame, in drop-frame timecode too.
- Nothing is saved or printed as a report unless both files were accepted. What's printed is then their report, and `--out` is saved from the same one.

## What's only tested
These have tests, but no proof:
- That valid input is accepted. The proofs say nothing of a run that's refused.
- Reading the two files. That includes which clip an `M2` line is about, which lines of a split edit borrow its speed, the speed that a rounded one stands for, which channels a track has, each line's reel and name, which lines may be either side's, which card it's on if it isn't traced, which names are one scene, when a source out is on the day before its in, the log's separator, that a ditto mark is refused, that a stray quote loses no row, and that a line that can't be understood stops the run.
- How tracing compares names, without their case or extension, that any other ending tells them apart, how it compares a drop-frame line's timecodes with a take's, and which lines are reported as not traced.
- Which lines are stock, including that none is without `--stock`, and that the printed ranges and the CSV file are the same with `--stock` as without.
- Which clips are in the unclear rows, that stock lines are left out of those and of the untraced rows, and just where a speed change stops when its line doesn't say.
- The layout of the report, the text of each timecode, the rows' other cells, that the CSV file has its byte-order mark and the list's rows, and the exit code.
- That a failed save leaves the old file whole.

### How it's tested
**The main model** plays made-up cuts one frame at a time, and whole reports are compared with it. Its clips are at most 12 frames long. It draws:
- every rate, in drop-frame and non-drop timecode
- three tracks with two names each, split edits, and events in any order
- filler and true source outs, and speed changes with no `M2` line
- dissolves with and without an outgoing line
- reels that name a file, and a card of stock

**Long speed changes** of up to 40,000 frames are drawn by two more tests. They check only that no frame is lost at a whole percentage, or beyond the advised spare frames at any other speed.

**Tracing** has two models. One checks which cards fit each line of made-up lists, with AX lines and a clip column. The other checks which lines of an event may be either side's.

**Stock** has a model of how an entry matches. Lists whose stock lines share cards with others are also compared with the same lists without those lines.

**Other tests** draw names' endings and logs with each separator, and try `M2` lines around the timecodes that drop-frame skips.

**Only examples** check the frames of wipes, keys and lists that mix drop-frame with non-drop. The same goes for the exact frames where an `M2` line fits two lines, or where a line whose lengths differ borrows a speed.

A proof can't say that an editing system means what [NOTES.md](NOTES.md) takes it to mean, and no list from a real one was at hand to try.

10,000 events and 10,000 takes run in about a second, traced or not. The time grows with their product, and with that of the events and the transitions.

## Working on the code
`stet prove --thorough` checks the proofs, and `stet test --thorough --scripts` runs the tests. `Report.read` in [src/report.stet](src/report.stet) is a good place to start reading. A run takes these steps, whose modules are in src/:
1. `edl` reads the list. `log_rows` splits the log into rows, and `shooting_log` makes them into takes.
2. `tracing` puts each line on its card.
3. `playback` and `usage` work out the frames that each line uses.
4. `findings` compares those with the takes, and `keep` makes the ranges.
5. `selection` passes over the stock lines, and `layout` words the report.

A module's tests are beside it. Those that run the whole command are in src/main.tests and src/end_to_end/, and the scripts in test/ run the built program.
