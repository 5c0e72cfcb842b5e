# Reviews

## 2027-01-09, of dde9c74
One bug was found, and it refuses a valid log. No lost frame or panic was found under the rules as they're written.

**Tried, on the built program**
- 3,000 random cuts against a separate frame-by-frame player, with dissolves, speed changes, freezes, reverses, traced lines and midnight. Each was run again with `--stock`, and again with words of it damaged. No frame was missed, every cut that used a faulty take had one reported, and `--stock` changed no range.
- 6,000 random well-formed logs: commas or tabs, columns in any order, drop-frame times, and notes of several lines.
- Keys, extreme speeds and `--spare`, swapped inputs, a piped cut, the ranges file as the log, a full output, and `--out` as a link to an input.
- 10,000 events and takes. Most runs took under a second. A shuffled log of one card took 2 seconds, and a list whose lines all have one event number and an `M2` line took 8.

### Bug: a short log is refused if a note of several lines has drop-frame timecodes in it
Run `take-tracer cut.edl log.csv --rate 29.97`, where cut.edl is

    001 A001 V C 10:00:05;00 10:00:09;00 01:00:00;00 01:00:04;00

and log.csv is

    scene,take,card,in,out,status,note
    1,1,A001,10:00:00;00,10:00:20;00,NG,"boom at 10:00:06;10
    plane at 10:00:08;02
    focus at 10:00:15;00"
    1,2,A001,10:00:20;00,10:00:40;00,OK,

- **Right:** a report with event 001 as a use of a faulty take, and exit code 1. README.md allows a quoted cell of several lines with up to five commas. This one has none, and hides no row. The program gives that report if each `;` in the log is a `:`.
- **Seen:** no report, exit code 2, and `log.csv: the first row needs one of: scene, 씬, 신, 장면`, though `scene` is the first heading.
- It's refused with up to 17 takes, and accepted with 18. A tab-separated log of one take, with the note `"boom, left⏎plane, far⏎focus, soft"`, is refused in the same words. So were a few random logs of 40 takes that had such notes and lines of spaces. Where the headings are quoted, the message wrongly blames a quote on line 1.

### For the owner to decide
Each follows README.md or NOTES.md, but could hurt a user. The first four exit with 0 and give no warning.
1. **A camera's letter after a dot is taken for an extension.** The log has card `0105.A`, and lacks `0105.B`. A line whose reel is `0105.B`, at timecodes that A also has, is reported as A's take. The ranges have only `0105.A`, so B's frames wouldn't be kept. The rule for tracing asks for this, but SPEC.md says that cards are never confused. Should a card's or a reel's name keep its ending?
2. **A file from an unlogged card is taken for a logged one of the same name.** Some cameras start every card at `C0001.MP4`. If only A001's is logged, an AX line from another card's, at the same timecodes, is listed under A001. So is a sound file, `A001C002.wav`, as README.md warns. Should the report show which lines were traced?
3. **`--stock '*.wav'` can hide a picture that's missing from the log.** One event has an AX sound line and an AX picture line, with `FROM CLIP NAME: C009C001.wav` and then `FROM CLIP NAME: C009C001.mov`. Both lines go by the first name, so both are stock, and card C009 is never reported. Their frames are still kept.
4. **A mistaken `--rate` can go unnoticed.** A 24 fps list is accepted at `--rate 30`. Four seconds at `M2` 048.0 from 10:00:05:00, with a filler source out, are then kept to 10:00:11:12 and not 10:00:13:00.
5. **A frame that's never shown can be reported as faulty.** Twelve frames at double speed, with a filler source out, end on a good take's last frame. The next take's first frame is reported as a faulty use, and isn't marked as a guess.
6. **A stock line can still stop the run.** If reel MUSIC is drop-frame on one line and non-drop on another, the exit code is 2, even with `--stock MUSIC`.
7. **Some ordinary notes are refused.** One is `5" lens` in an unquoted cell. Another is `"boom, left⏎plane"` where the columns end with `note,card`.
8. **`--stock` may match less than was meant.** `café*` doesn't match `CAFÉ.wav`, and of two `--stock` options only the last counts. The lines that were missed are reported.

## 2027-01-09, of 0972d0a
A second look, at what the review above didn't try. One new bug was found, and a simpler way into the one above, which is still open. Both refuse valid input. No lost frame or panic was found under the rules as they're written.

**Tried, on the built program**
- 6,000 random cuts built from known frames, at every rate and with no spare frames. They had split edits, keys, wipes, several tracks in an event, and drop-frame and non-drop sources in one list. No frame was missed, each faulty take that was used was reported, the CSV file agreed with the report, and shuffling the events changed no range.
- A list or a log given twice, two lists joined, a log cut short, ditto marks, `AUD` and `SPLIT:` lines, and odd spellings of a speed.
- Piped inputs, Korean file names and ones that aren't UTF-8, and a closed output. `--out` as a hard link to an input, the file that's on standard input, a dangling link, a pipe and a folder.
- 10,000 cards, 10,000 takes with one clip name, 100,000 takes, a million blank rows and 16,000 blank columns each took under 2 seconds. 2,000 entries of `--stock` took 5.

### Bug: a non-drop line's `M2` timecode is refused if its event has a drop-frame line on the same reel
Run `take-tracer cut.edl log.csv --rate 29.97`, where cut.edl is

    001 AX V C 10:00:10;00 10:00:14;00 01:00:00;00 01:00:04;00
    001 AX V D 030 10:01:00:00 10:01:08:00 01:00:04;00 01:00:08;00
    M2 AX 059.9 10:01:00:00
    * FROM CLIP NAME: A001C001.mov
    * TO CLIP NAME: B001C001.mov

and log.csv is

    scene,take,card,in,out,status
    1,1,A001,10:00:00;00,10:00:30;00,OK
    2,1,B001,10:00:50:00,10:01:30:00,NG

- **Right:** a report with B001 from 10:01:00:00 to 10:01:08:00 as a use of a faulty take, and exit code 1. The `M2` timecode is the second line's source in, and that line is non-drop. NOTES.md lets one reel be both drop-frame and non-drop if its lines are traced to different cards, and gives an `M2` line to the side that can start at its timecode. The program gives that report if the reels are written as A001 and B001. It also accepts the list if the clip starts two frames later.
- **Seen:** no report, exit code 2, and `cut.edl:3: there's no frame 10:01:00:00 in 30-frame drop-frame timecode`.
- It takes an `M2` timecode that drop-frame skips, such as a round minute that isn't a tenth one. It also happens at 30, 59.94 and 60, where `FCM` lines give the counting, and where the clip is stock.

### Bug, with the same message as the first review's: a drop-frame log is refused for one line of spaces
No note is needed. Run `take-tracer cut.edl log.csv --rate 29.97`, where cut.edl is

    001 A001 V C 10:00:05;00 10:00:09;00 01:00:00;00 01:00:04;00

and log.csv is this, with ␣ for a space:

    scene,take,card,in,out,status
    1,1,A001,10:00:00;00,10:00:20;00,NG
    ␣
    1,2,A001,10:00:20;00,10:00:40;00,OK
    1,3,A001,10:00:40;00,10:00:50;00,OK
    1,4,A001,10:00:50;00,10:00:55;00,OK

- **Right:** a report with event 001 as a use of a faulty take, and exit code 1. A line of spaces is passed over elsewhere, as a test in src/shooting_log.tests asks. The program gives that report if the line is empty, or if each `;` in the log is a `:`.
- **Seen:** no report, exit code 2, and `log.csv: the first row needs one of: scene, 씬, 신, 장면`, though `scene` is the first heading.
- Logs of 40 and of 500 takes are refused if the line is anywhere above the ninth take.

### For the owner to decide
Each follows README.md or NOTES.md, but could hurt a user. The first five exit with 0 and give no warning.
1. **Sound that cuts in under a dissolve is listed on the outgoing card.** One event has an AX picture line from A001, a dissolve to B001, and B001's sound on an AX `C` line that starts 2 seconds early. `FROM CLIP NAME:` names every `C` line, so that sound is listed under A001, if a take there has its timecodes. Its first seconds are then in no range of B001. Should a line be traced if it may be either side's?
2. **Joined lists can share an event.** A list that ends with event 001 is followed by another's `TITLE:` and its own 001. They're read as one event, so an AX line with no name takes the other list's name, and is listed under that card. Should `TITLE:` end an event?
3. **A ditto mark can be a scene.** Take 1 has scene `12`, and take 2 has `〃`, or a `"` that a spreadsheet has quoted properly. If only take 2 is used, scene 12 is reported as left out. Should such a scene be refused?
4. **A blank status can hide a faulty take.** Two cameras have a row each for one scene and take, with NG on the first alone, as a merged cell would leave it. The second's use is "ok". So is that of a last row that's cut short just before its NG.
5. **A log of several episodes has their scenes as one.** An episode column is ignored. So episode 5's scene 1 isn't reported as left out if the cut uses episode 6's scene 1.
6. **A round minute in the log can stop the run.** An out of `10:05:00:00` is refused once the cut has that card as drop-frame, even if the cut doesn't reach that frame.
7. **The advice for a UTF-16 log is wrong.** That's what Excel's "Unicode Text" saves. The message suggests converting it from CP949.
