card,in,out,frames,scene,shot,take
"A001","10:00:04;18","10:00:20;00","462","1","1","1"
"A002","23:59:57;18","00:00:02;12","144","3","1","1"
"A002","00:00:09;18","00:00:14;12","144","3","1","1"
"B001","10:00:04;18","10:00:09;12","144","1","1","1"
"MUSIC","00:00:00;00","00:00:06;00","180","","",""
