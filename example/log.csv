scene,shot,take,card,in,out,status,note
1,1,1,A001,10:00:00:00,10:00:20:00,OK,
1,1,1,B001,10:00:00:00,10:00:20:00,NG,붐 마이크 보임
2,1,1,A001,10:00:20:00,10:00:50:00,KEEP,
2,1,2,A001,10:02:10:00,10:02:40:00,OK,
3,1,1,A002,23:59:40:00,00:00:30:00,OK,밤 촬영
4,,,,,,,not shot
