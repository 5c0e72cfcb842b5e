# Reviews

## 2027-01-09, of dde9c74
One bug was found, and it refuses a valid log. No lost frame or panic was found under the rules as they're written.

**Tried, on the built program**
- 3,000 random cuts against a separate frame-by-frame player, with dissolves, speed changes, freezes, reverses, traced lines and midnight. Each was run again with `--stock`, and again with words of it damaged. No frame was missed, every cut that used a faulty take had one reported, and `--stock` changed no range.
- 6,000 random well-formed logs: commas or tabs, columns in any order, drop-frame times, and notes of several lines.
- Keys, extreme speeds and `--spare`, swapped inputs, a piped cut, the ranges file as the log, a full output, and `--out` as a link to an input.
- 10,000 events and takes. Most runs took under a second. A shuffled log of one card took 2 seconds, and a list whose lines all have one event number and an `M2` line took 8.

### Bug: a short log is refused if a note of several lines has drop-frame timecodes in it
Run `take-tracer cut.edl log.csv --rate 29.97`, where cut.edl is

    001 A001 V C 10:00:05;00 10:00:09;00 01:00:00;00 01:00:04;00

and log.csv is

    scene,take,card,in,out,status,note
    1,1,A001,10:00:00;00,10:00:20;00,NG,"boom at 10:00:06;10
    plane at 10:00:08;02
    focus at 10:00:15;00"
    1,2,A001,10:00:20;00,10:00:40;00,OK,

- **Right:** a report with event 001 as a use of a faulty take, and exit code 1. README.md allows a quoted cell of several lines with up to five commas. This one has none, and hides no row. The program gives that report if each `;` in the log is a `:`.
- **Seen:** no report, exit code 2, and `log.csv: the first row needs one of: scene, 씬, 신, 장면`, though `scene` is the first heading.
- It's refused with up to 17 takes, and accepted with 18. A tab-separated log of one take, with the note `"boom, left⏎plane, far⏎focus, soft"`, is refused in the same words. So were a few random logs of 40 takes that had such notes and lines of spaces. Where the headings are quoted, the message wrongly blames a quote on line 1.

### For the owner to decide
Each follows README.md or NOTES.md, but could hurt a user. The first four exit with 0 and give no warning.
1. **A camera's letter after a dot is taken for an extension.** The log has card `0105.A`, and lacks `0105.B`. A line whose reel is `0105.B`, at timecodes that A also has, is reported as A's take. The ranges have only `0105.A`, so B's frames wouldn't be kept. The rule for tracing asks for this, but SPEC.md says that cards are never confused. Should a card's or a reel's name keep its ending?
2. **A file from an unlogged card is taken for a logged one of the same name.** Some cameras start every card at `C0001.MP4`. If only A001's is logged, an AX line from another card's, at the same timecodes, is listed under A001. So is a sound file, `A001C002.wav`, as README.md warns. Should the report show which lines were traced?
3. **`--stock '*.wav'` can hide a picture that's missing from the log.** One event has an AX sound line and an AX picture line, with `FROM CLIP NAME: C009C001.wav` and then `FROM CLIP NAME: C009C001.mov`. Both lines go by the first name, so both are stock, and card C009 is never reported. Their frames are still kept.
4. **A mistaken `--rate` can go unnoticed.** A 24 fps list is accepted at `--rate 30`. Four seconds at `M2` 048.0 from 10:00:05:00, with a filler source out, are then kept to 10:00:11:12 and not 10:00:13:00.
5. **A frame that's never shown can be reported as faulty.** Twelve frames at double speed, with a filler source out, end on a good take's last frame. The next take's first frame is reported as a faulty use, and isn't marked as a guess.
6. **A stock line can still stop the run.** If reel MUSIC is drop-frame on one line and non-drop on another, the exit code is 2, even with `--stock MUSIC`.
7. **Some ordinary notes are refused.** One is `5" lens` in an unquoted cell. Another is `"boom, left⏎plane"` where the columns end with `note,card`.
8. **`--stock` may match less than was meant.** `café*` doesn't match `CAFÉ.wav`, and of two `--stock` options only the last counts. The lines that were missed are reported.
