#!/bin/sh
# Runs the built program, $PROGRAM, on 10,000 events and 10,000 takes, with 101 entries in --stock.
# Each event is a sound file of its own, but for the last, whose take is missing from the log.
set -eu

awk -v count=10000 '
  function time(s) { return sprintf("%02d:%02d:%02d:00", s / 3600, s / 60 % 60, s % 60) }
  BEGIN {
    print "scene,take,card,in,out,status" > "log.csv"
    for (i = 1; i <= count; i++) {
      print i ",1,A" i % 200 "," time(i) "," time(i + 1) ",OK" > "log.csv"
      print i, "AX A C", time(0), time(1), time(i), time(i + 1) > "cut.edl"
      print "* FROM CLIP NAME:", (i < count ? "효과음 " i ".wav" : "B1C1.mov") > "cut.edl"
    }
  }'
entries=$(awk 'BEGIN { for (i = 0; i < 100; i++) printf "*SFX%d*,", i }')

trace() {
  code=0
  "$PROGRAM" cut.edl log.csv --rate 24 "$@" > report || code=$?
}

trace --out all.csv
[ "$code" = 1 ]
grep -qx "Used, but in no logged take: 10000" report

trace --out keep.csv --stock "$entries*.wav"
[ "$code" = 1 ]
grep -qx "Used, but in no logged take: 1" report
grep -qx "Not traced to a card: 1" report
grep -qx "Ranges to keep: 10000" report
cmp all.csv keep.csv

trace --out keep.csv --stock "$entries*"
[ "$code" = 0 ]
cmp all.csv keep.csv
