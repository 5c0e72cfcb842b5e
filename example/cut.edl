TITLE: 한강의 밤 5회
FCM: DROP FRAME

001  A001     V     C        10:00:05:00 10:00:09:00 01:00:00:00 01:00:04:00
* FROM CLIP NAME: 1-1-1
002  B001     V     C        10:00:05:00 10:00:09:00 01:00:04:00 01:00:08:00
003  A001     V     C        10:00:09:10 10:00:19:10 01:00:08:00 01:00:18:00
004  A001     V     C        10:00:19:10 10:00:19:10 01:00:18:00 01:00:18:00
004  A002     V     D    015 23:59:58:00 00:00:02:00 01:00:18:00 01:00:22:00
005  A002     V     C        00:00:10:00 00:00:12:00 01:00:22:00 01:00:24:00
M2   A002       059.9                00:00:10:00
006  MUSIC    A     C        00:00:00:00 00:00:06:00 01:00:18:00 01:00:24:00
