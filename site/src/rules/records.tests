expect json.decode<Records>(`{"earliest_triumph":5280}`) == Records { opening_day: 5280 }
expect json.decode<Records>(`{"earliest_triumph":null}`) == Records {}

test "records read back as they were saved" (records: Records) {
  expect json.decode<Records>(json.encode(records)) == records
}

test "each win opens the next day, which is then the one to play" {
  var records = Records {}
  for place, day in Day.all {
    expect Day.all.filter(other => records.is_open(other)) == Day.all[..place + 1]
    expect records.day_to_play() == day
    records.note_triumph(day, 9000)
  }

  expect records.day_to_play() == :grand_gala
}

test "only an earlier finish of the same day replaces a record" {
  var records = Records { opening_day: 5280 }
  for (time, kept) in [(8640, 8640), (10_080, 8640), (8640, 8640), (5000, 5000)] {
    records.note_triumph(:passing_clouds, time)
    expect records == Records { opening_day: 5280, passing_clouds: kept }
  }
}
