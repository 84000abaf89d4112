from,to,minutes,one_way
Harbor,Old Town,5,
Harbor,Saltmarsh,6,
Saltmarsh,Millside,5,
Old Town,Millside,5,
Old Town,Westcliff,5.5,
Old Town,College,5,
Westcliff,College,6,yes
College,Ring Road,3.5,
Millside,Ring Road,3.5,
Millside,Kingsmead,5,
Ring Road,Kingsmead,3,
Ring Road,Elm Park,2.5,
College,Elm Park,5.5,
College,Fernhill,5.5,
Fernhill,Quarry,5,
Fernhill,Highmoor,6,
Highmoor,Northgate,6,
Elm Park,Northgate,6,
Elm Park,Ashby,6,
Northgate,Larkfield,5.5,
Northgate,Ashby,5.5,
Ashby,Four Ways,3.5,
Ashby,Oakley,6,
Kingsmead,Four Ways,5,
Kingsmead,Brookvale,6,
Kingsmead,Southfield,6,
Saltmarsh,Southfield,7.5,
Southfield,Brookvale,6.5,
Brookvale,Reedham,5.5,
Brookvale,Stonebridge,6,
Four Ways,Stonebridge,3.5,
Four Ways,Oakley,4,
Oakley,Larkfield,6.5,
Oakley,Pinewood,5.5,
Oakley,Newlands,5.5,
Newlands,Eastwick,5,
Stonebridge,Eastwick,7,
Eastwick,Foxholes,6.5,
Eastwick,Thornton,5.5,
Stonebridge,Mere End,6,
Mere End,Thornton,7.5,
Mere End,Dunmore,6,
Mere End,Cold Ash,6,
Reedham,Cold Ash,6,
