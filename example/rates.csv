contractor,truck,road,per_km
Northland,,,40
Northland,,Main St,45.50
Birch,,,31.50
