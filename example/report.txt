한강의 밤 5회 (29.97 fps, 12 spare frames)

Uses of faulty takes: 1
  Event  Track  Program      Scene  Shot  Take  Card  In           Out          Note
  002    V      01:00:04;00  1      1     1     B001  10:00:05;00  10:00:09;00  붐 마이크 보임

Scenes left out: 2
  Scene  Takes logged
  2      2
  4      0

Used, but in no logged take: 1
  Card   In           Out          Events
  MUSIC  00:00:00;00  00:00:06;00  006

Unclear lengths or speeds, kept both ways: none

Takes used: 3
  Scene  Shot  Take  Card  Status  Events
  1      1     1     A001  ok      001 003 004
  1      1     1     B001  faulty  002
  3      1     1     A002  ok      004 005

Ranges to keep: 5
  Card   In           Out          Frames  Scene  Shot  Take
  A001   10:00:04;18  10:00:20;00  462     1      1     1
  A002   23:59:57;18  00:00:02;12  144     3      1     1
  A002   00:00:09;18  00:00:14;12  144     3      1     1
  B001   10:00:04;18  10:00:09;12  144     1      1     1
  MUSIC  00:00:00;00  00:00:06;00  180
