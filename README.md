# Edit List Take Tracer

Reads an episode's edit decision list against the script supervisor's log. It reports the takes that were used, the uses of faulty takes and the scenes left out, and lists the source ranges that must be kept, merged and with spare frames at each end.

    stet build -o take-tracer
    ./take-tracer example/cut.edl example/log.csv --rate 29.97 --out keep.csv

That prints [example/report.txt](example/report.txt), and writes the same file as [example/ranges.csv](example/ranges.csv).

| Option | |
|-|-|
| `--rate FPS` | 23.976, 24, 25, 29.97, 30, 50, 59.94 or 60. It's required, since an edit list doesn't give it. |
| `--spare N` | Spare frames at each end of a range. The default is 12. |
| `--out FILE` | Also writes the ranges as CSV. The report has them either way. |

It exits with 1 if the cut uses a faulty take or frames that are in no logged take, as the example does, and otherwise with 0. Either way the list is complete. It exits with 2 for input that it refuses, and with 3 if output couldn't be written.

## The files
Both inputs are UTF-8. Everywhere, an out timecode is the first frame *after* a range.

**The edit list** is CMX 3600: cuts, dissolves, wipes and keys, `M2` lines for speed changes, freezes and reversed clips, and drop-frame or non-drop timecode. An event's reel is its camera card.

**The log** is CSV or tab-separated, with a row for each take on each card. Its first row names the columns, in any order. Other columns are ignored.

| Column | Also | |
|-|-|-|
| `scene` | 씬, 신, 장면 | A row with no take, card or timecodes lists a scene that wasn't shot. |
| `shot` | cut, 컷 | Optional |
| `take` | 테이크 | |
| `card` | reel, roll, 카드, 롤 | The reel's name in the edit list |
| `in` | tc in, start, 시작 | A timecode, such as 10:04:30:12 |
| `out` | tc out, end, 끝, 종료 | It may be after midnight. |
| `status` | 판정, 상태 | Faulty: NG, N.G., N/G, faulty, bad, 엔지, 불량. Not faulty: OK, good, keep, hold, 오케이, 킵, or blank. |
| `note` | notes, 비고, 메모 | Optional. It's shown with each use of a faulty take. |

[NOTES.md](NOTES.md) has the finer rules, and the questions that the spec left open.

## What's proved
These are about the cut and the log once they've been read.
- Given a clip's start, speed and time on screen, every frame that it shows is counted as used, unless the clip is refused. That only clips of over 24 hours are refused is tested.
- Every frame that's counted as used is in a listed range on its own card.
- Each use gets all the spare frames that its take has room for. Nothing else is listed, so no spare frame is past either end of a take, or is there because of another card.
- Every overlap of a use with a take on the same card is found, and no others. The faulty uses are exactly those whose take is marked faulty.
- The hours, minutes, seconds and frames worked out for a frame name that frame, in drop-frame timecode too.

## What's only tested
- Reading the two files. That includes how long a dissolve keeps a clip on screen, which clip an `M2` line is about, and which card a clip is on.
- Carrying the used frames across midnight, and from one proved step to the next.
- That the whole list is in order and has no frame twice.
- Which scenes are left out, the text of the report and the CSV file, and that a failed save leaves the old file whole.

Whole reports are compared with a model that plays made-up cuts one frame at a time. No list from a real editing system was at hand to try. 10,000 events and 10,000 takes run in about a second, and the time grows with their product.
