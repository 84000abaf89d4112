crew,base,start,end
M1,Old Town,2027-01-08T11:00Z,2027-01-08T23:00Z
M2,Old Town,2027-01-08T10:00Z,2027-01-08T22:00Z
M3,Elm Park,2027-01-08T06:00Z,2027-01-08T18:00Z
M4,Stonebridge,2027-01-08T07:00Z,2027-01-08T19:00Z
M5,Eastwick,2027-01-08T11:00Z,2027-01-08T23:00Z
M6,Northgate,2027-01-08T10:00Z,2027-01-08T22:00Z
M7,Harbor,2027-01-08T06:30Z,2027-01-08T18:30Z
M8,Oakley,2027-01-08T11:00Z,2027-01-08T23:00Z
M9,Eastwick,2027-01-08T10:00Z,2027-01-08T22:00Z
M10,Elm Park,2027-01-08T18:00Z,2027-01-09T06:00Z
M11,Stonebridge,2027-01-08T19:00Z,2027-01-09T07:00Z
M12,Northgate,2027-01-08T22:00Z,2027-01-09T10:00Z
M13,Eastwick,2027-01-08T22:00Z,2027-01-09T10:00Z
M14,Old Town,2027-01-08T23:00Z,2027-01-09T11:00Z
M3,Elm Park,2027-01-09T06:00Z,2027-01-09T18:00Z
M7,Harbor,2027-01-09T06:30Z,2027-01-09T18:30Z
M4,Stonebridge,2027-01-09T07:00Z,2027-01-09T19:00Z
M2,Old Town,2027-01-09T10:00Z,2027-01-09T22:00Z
M6,Northgate,2027-01-09T10:00Z,2027-01-09T22:00Z
M9,Eastwick,2027-01-09T10:00Z,2027-01-09T22:00Z
M1,Old Town,2027-01-09T11:00Z,2027-01-09T23:00Z
M5,Eastwick,2027-01-09T11:00Z,2027-01-09T23:00Z
M8,Oakley,2027-01-09T11:00Z,2027-01-09T23:00Z
