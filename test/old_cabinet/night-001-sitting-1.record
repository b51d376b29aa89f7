{"dawn":{"depot":"Nether Sludding","attendant":"R. Thrupp","driver":"Janice","defect":"lines","attempt":"foot","subplot":"machine","excuses":["god"],"fine":157,"color":"green","ruling":"lost_property","jokes":[422656310,2321069508,3581189813,3471248052,1687374002,3097200095,2920611044,3744976025,553577521,1420322278,2321721980,2520370269,11570550,2393052765,3767504932,4211486836,1017122007,1310151054,2347952360,3859534617,540374367,2880220057,110541109,3985186750,2371654155,1376082095,4123098419,4256308196,3380766115,3075894470,2842751072,2017001952,3582085272,4084024291,766023195,305273567,4185745225,1178612745,2346133954,3850021845,3632608976,3847084932,173289371,1194491725,1164174002,292102392,1890513181,2887209850,4271966373,2243979754,106161578,3755777002,1268143334,1484379700,110599184,845335773,1489347769,3971897843,360650197,663656718,3267117324,2809244387,4087638008,3573214025,2726963827,2971682900,2798307718,1507197492,2006565447,2113595016,956409950,4177821864,1712952330,2517983528,4261133758,2140441180,4167144466,128398647,2333092680]}}
3953374273
