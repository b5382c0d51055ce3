space,part,font,size,width,lines
Bus shelter,headline,Sans Bold,64,1000,3
Bus shelter,body,Sans,36,1000,3
Bus shelter,small print,Sans,18,1000,2
Leaderboard,headline,Sans Bold,26,560,1
Leaderboard,body,Sans,15,560,1
Leaderboard,small print,Sans,9,560,1
Skyscraper,headline,Sans Bold,20,140,4
Skyscraper,body,Sans,14,140,6
Skyscraper,small print,Sans,9,140,4
Phone banner,headline,Sans Bold,15,300,1
Phone banner,body,,,,0
Phone banner,small print,Sans,8,300,1
