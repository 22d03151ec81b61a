import ./helpers { item, minute }

test "there's no pause while a longer item is still going on" {
  var meeting = Meeting()
  meeting.add_item(item("Long", "19:00", "20:00"))
  meeting.add_item(item("Inside it", "19:10", "19:20"))
  meeting.add_item(item("Later", "20:05", "20:10"))
  expect rows(meeting).filter(row => row.entry is none).map(row => row.span.text())
    == ["20:00–20:05"]
}

test "a movement from outside the meeting's hours is still noted" {
  var meeting = Meeting()
  meeting.add_councillor(Councillor {
    name: "Ada",
    arrived: minute("18:00"),
    left: minute("23:00"),
  })

  expect rows(meeting).is_empty()
  meeting.add_item(item("First", "19:00", "19:10"))
  meeting.add_item(item("Last", "19:10", "19:20"))
  expect rows(meeting).map(row => row.notes.join(""))
    == ["Ada arrived at 18:00.", "Ada left at 23:00."]
}
