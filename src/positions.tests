fn refusal(text: Str) -> Text {
  _ = parse(text) catch e { return "{e}" }
  "accepted"
}

test "rows are sorted by truck and time, and repeats and rows with no fix are dropped" {
  by_truck = parse("""
    Time, Truck,lat,lon,blade,speed
    2027-01-05T03:01:00Z,T1,45,-93,UP,0
    2027-01-04T21:00:00-06:00, T1 ,45,-93,1,0
    2027-01-05T03:01:00Z,T1,45,-93,up,0
    ,,,,,
    2027-01-05T03:02:00Z,T1,0,0,up,0
    2027-01-05T03:03:00Z,T1,,,up,0
    2027-01-05T03:00:00Z,T2,45,-93,,0
    """)
  expect by_truck.keys() == ["T1", "T2"]
  expect by_truck["T1"].map(each => each.blade) == [:down, :up]
  expect by_truck["T1"][1].time - by_truck["T1"][0].time == 1m
  expect by_truck["T2"].map(each => each.blade) == [:unsure]
}

test "a bad cell is refused, with its column and line" {
  (row, column) = each(
    (",2027-01-05T03:00:00Z,45,-93,up", "truck"),
    ("T1,2027-01-05 03:00:00,45,-93,up", "time"),
    ("T1,2027-01-05T03:00:00Z,91,-93,up", "lat"),
    ("T1,2027-01-05T03:00:00Z,45,NaN,up", "lon"),
    ("T1,2027-01-05T03:00:00Z,45,-93,sideways", "blade"),
  )
  message = refusal("truck,time,lat,lon,blade\n{row}")
  expect message.contains(column) and message.contains("line 2")
}

test "a missing column is refused even if there are no rows" {
  expect refusal("truck,time,lat,lon\n").contains("blade")
  expect refusal("").contains("truck")
  expect refusal("truck,time,lat,lon,blade\n") == "accepted"
}
