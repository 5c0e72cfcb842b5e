#!/bin/sh
# Runs the built program, $PROGRAM, on 10,000 events and 10,000 takes, which is several episodes'
# worth: once on 200 cards that share their timecodes, and once on a single card. Each is run again
# with AX lines, which are traced by the card in their names, and then by the log's clip column.
set -eu
count=10000

for run in 200:reel 1:reel 200:name 1:name 200:clip 1:clip; do
  # Each take is 4 seconds long, and every tenth is faulty. An event dissolves to its second second.
  awk -v count=$count -v cards=${run%:*} -v by=${run#*:} '
    function time(s) { return sprintf("%02d:%02d:%02d:00", s / 3600, s / 60 % 60, s % 60) }
    BEGIN {
      print (by == "clip" ? "clip," : "") "scene,take,card,in,out,status" > "log.csv"
      for (i = 0; i < count; i++) {
        card = "A" i % cards
        at = int(i / cards) * 5
        file = (by == "clip" ? "" : card) "C" i
        if (by == "clip") printf "%s,", file > "log.csv"
        print i ",1," card "," time(at) "," time(at + 4) "," (i % 10 ? "OK" : "NG") > "log.csv"
        print i, (by == "reel" ? card : "AX"), "V", (i ? "D 012" : "C"), time(at + 1), time(at + 2), time(i), time(i + 1) > "cut.edl"
        if (by != "reel") print "*", (i ? "TO" : "FROM"), "CLIP NAME:", file ".mov" > "cut.edl"
      }
    }'

  code=0
  "$PROGRAM" cut.edl log.csv --rate 24 --spare 30 --out keep.csv > report || code=$?
  [ "$code" = 1 ]
  grep -qx "Uses of faulty takes: $((count / 10))" report
  grep -qx "Scenes left out: none" report

  # The take has room for 24 spare frames before the event, and for all 30 after it. Each event but
  # the last plays 12 more under the next one's dissolve.
  clip=
  if [ "${run#*:}" = clip ]; then clip=',C[0-9]*'; fi
  [ "$(grep -c ',90,[0-9]*,,1'"$clip$" keep.csv)" = $((count - 1)) ]
  [ "$(grep -c ',78,[0-9]*,,1'"$clip$" keep.csv)" = 1 ]
  [ "$(wc -l < keep.csv)" -eq $((count + 1)) ]
done
