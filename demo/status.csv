time,crew,status,place,base,shift_end
2027-01-08T17:05Z,M8,free,Oakley,Oakley,2027-01-08T23:00Z
2027-01-08T17:20Z,M1,free,Old Town,Old Town,2027-01-08T23:00Z
2027-01-08T17:20Z,M2,free,Old Town,Old Town,2027-01-08T22:00Z
2027-01-08T17:20Z,M3,free,Elm Park,Elm Park,2027-01-08T18:00Z
2027-01-08T17:20Z,M4,free,Stonebridge,Stonebridge,2027-01-08T19:00Z
2027-01-08T17:20Z,M5,free,Eastwick,Eastwick,2027-01-08T23:00Z
2027-01-08T17:20Z,M6,free,Northgate,Northgate,2027-01-08T22:00Z
2027-01-08T17:20Z,M7,free,Harbor,Harbor,2027-01-08T18:30Z
2027-01-08T17:20Z,M9,resting
2027-01-08T17:31Z,M5,busy
2027-01-08T17:44Z,M4,busy
2027-01-08T17:45Z,M1,free,Old Town,Old Town,2027-01-08T23:00Z
2027-01-08T17:45Z,M2,free,Old Town,Old Town,2027-01-08T22:00Z
2027-01-08T17:45Z,M3,free,Elm Park,Elm Park,2027-01-08T18:00Z
2027-01-08T17:45Z,M6,free,Northgate,Northgate,2027-01-08T22:00Z
2027-01-08T17:45Z,M7,free,Harbor,Harbor,2027-01-08T18:30Z
2027-01-08T17:47Z,M2,free,Four Ways,Old Town,2027-01-08T22:00Z
2027-01-08T17:52Z,M9,free,Eastwick,Eastwick,2027-01-08T22:00Z
2027-01-08T17:58Z,M1,busy
2027-01-08T18:00Z,M3,off
2027-01-08T18:06Z,M8,free,Oakley,Oakley,2027-01-08T23:00Z
2027-01-08T18:10Z,M6,free,Northgate,Northgate,2027-01-08T22:00Z
2027-01-08T18:10Z,M7,free,Harbor,Harbor,2027-01-08T18:30Z
2027-01-08T18:12Z,M2,free,Four Ways,Old Town,2027-01-08T22:00Z
2027-01-08T18:14Z,M5,free,Mere End,Eastwick,2027-01-08T23:00Z
2027-01-08T18:17Z,M9,free,Eastwick,Eastwick,2027-01-08T22:00Z
2027-01-08T18:22Z,M4,free,Brookvale,Stonebridge,2027-01-08T19:00Z
2027-01-08T18:30Z,M7,off
2027-01-08T18:31Z,M8,free,Oakley,Oakley,2027-01-08T23:00Z
2027-01-08T18:35Z,M6,free,Northgate,Northgate,2027-01-08T22:00Z
2027-01-08T18:37Z,M2,free,Four Ways,Old Town,2027-01-08T22:00Z
2027-01-08T18:39Z,M5,free,Mere End,Eastwick,2027-01-08T23:00Z
2027-01-08T18:41Z,M1,free,Old Town,Old Town,2027-01-08T23:00Z
2027-01-08T18:42Z,M9,free,Eastwick,Eastwick,2027-01-08T22:00Z
2027-01-08T18:47Z,M4,free,Brookvale,Stonebridge,2027-01-08T19:00Z
2027-01-08T18:49Z,M6,resting
2027-01-08T18:56Z,M8,free,Oakley,Oakley,2027-01-08T23:00Z
2027-01-08T19:00Z,M4,off
