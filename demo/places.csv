name,x,y,population,standby
Harbor,3,3,6200,yes
Saltmarsh,9,1,1900,
Old Town,6,7,11800,yes
Westcliff,1,10,3400,
Millside,11,6,7600,
College,7,12,8900,
Ring Road,12,11,0,yes
Kingsmead,16,8,5200,
Elm Park,12,15,6100,yes
Fernhill,4,17,2300,yes
Quarry,2,22,600,
Highmoor,8,22,1100,
Northgate,14,21,4300,yes
Larkfield,19,24,1500,
Ashby,18,17,3800,
Four Ways,22,13,0,yes
Brookvale,22,7,2700,yes
Southfield,17,2,3100,
Reedham,25,2,1200,
Stonebridge,27,11,4900,yes
Oakley,24,19,2900,yes
Pinewood,27,24,900,
Eastwick,33,15,9400,yes
Newlands,30,19,4100,
Foxholes,36,21,1300,
Thornton,38,12,3600,
Mere End,32,7,2100,yes
Dunmore,37,3,2600,
Cold Ash,31,1,700,
