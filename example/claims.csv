claim,contractor,truck,road,direction,from_km,to_km,start,end
C1,Northland,T1,Main St,east,,,2027-01-05T03:00:00Z,2027-01-05T03:05:00Z
C2,Northland,T1,Main St,east,,,2027-01-05T03:00:00Z,2027-01-05T03:05:00Z
C3,Northland,T1,Frontage Rd,east,,,2027-01-05T03:00:00Z,2027-01-05T03:05:00Z
C4,Northland,T1,Main St,west,2,3,2027-01-05T03:05:00Z,2027-01-05T03:07:00Z
C5,Northland,T1,North Rd,west,,,2027-01-05T03:07:00Z,2027-01-05T03:12:00Z
C6,Birch,T2,Frontage Rd,east,,,2027-01-05T03:30:00Z,2027-01-05T03:35:00Z
C7,Birch,T2,North Rd,west,,,2027-01-05T03:35:00Z,2027-01-05T03:45:00Z
