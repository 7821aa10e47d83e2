{"type": "FeatureCollection", "features": [
  {"type": "Feature", "properties": {"id": "Main St"}, "geometry": {"type": "LineString", "coordinates": [[-93.0, 45.0], [-92.974634, 45.0], [-92.961952, 45.0]]}},
  {"type": "Feature", "properties": {"id": "Frontage Rd", "oneway": "yes"}, "geometry": {"type": "LineString", "coordinates": [[-93.0, 45.00027], [-92.974634, 45.00027]]}},
  {"type": "Feature", "properties": {"id": "North Rd"}, "geometry": {"type": "LineString", "coordinates": [[-93.0, 45.005399], [-92.974634, 45.005399]]}},
  {"type": "Feature", "properties": {"id": "West Ave"}, "geometry": {"type": "LineString", "coordinates": [[-93.0, 45.0], [-93.0, 45.00027], [-93.0, 45.005399]]}},
  {"type": "Feature", "properties": {"id": "East Ave"}, "geometry": {"type": "LineString", "coordinates": [[-92.974634, 45.0], [-92.974634, 45.00027], [-92.974634, 45.005399]]}}
]}
