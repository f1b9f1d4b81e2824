gauge,name,minutes,limit_mm
7,Wadi Dayqah,60,8
7,Wadi Dayqah,15,5
7,Wadi Dayqah,60,40
9,Wadi Aday,60,30
