import ./helpers { item, minute }

test "there's no pause while a longer item is still going on" {
  var meeting = Meeting()
  meeting.add_item(item("Long", "19:00", "20:00"))
  meeting.add_item(item("Inside it", "19:10", "19:20"))
  meeting.add_item(item("Later", "20:05", "20:10"))
  expect rows(meeting).filter(row => row.entry is none).map(row => row.span.text())
    == ["20:00–20:05"]
}

test "a movement from outside the meeting's hours is still noted" {
  var meeting = Meeting()
  meeting.add_councillor(Councillor {
    name: "Ada",
    arrived: minute("18:00"),
    left: minute("23:00"),
  })

  expect rows(meeting).is_empty()
  meeting.add_item(item("First", "19:00", "19:10"))
  meeting.add_item(item("Last", "19:10", "19:20"))
  expect rows(meeting).map(row => row.notes.join(""))
    == ["Ada arrived at 18:00.", "Ada left at 23:00."]
}

test "an arrival as an item begins is noted under that item" {
  var meeting = Meeting()
  meeting.add_councillor(Councillor { name: "Ada", arrived: minute("19:10") })
  meeting.add_item(item("First", "19:00", "19:10"))
  meeting.add_item(item("Last", "19:10", "19:20"))
  expect rows(meeting).map(row => row.notes.size) == [0, 1]
}

test "only times beyond the meeting's hours are queried" {
  var meeting = Meeting()
  meeting.add_item(item("Only", "19:00", "20:00"))
  prompt = Councillor { name: "Ada", arrived: minute("19:00"), left: minute("20:00") }
  astray = Councillor { name: "Bo", arrived: minute("18:59"), left: minute("20:01") }
  expect stray_times(meeting, prompt).is_empty()
  expect stray_times(meeting, astray) == ["18:59", "20:01"]
}

test "the times that are kept for an absentee aren't noted or queried" {
  var meeting = Meeting()
  meeting.add_item(item("Only", "19:00", "20:00"))
  absentee = Councillor { name: "Ada", is_absent: true, arrived: minute("18:00") }
  meeting.add_councillor(absentee)
  expect rows(meeting)[0].notes.is_empty() and stray_times(meeting, absentee).is_empty()
}
