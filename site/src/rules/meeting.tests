import ./helpers { item }

test "items are numbered in the order that they were taken, even past midnight" {
  var meeting = Meeting()
  meeting.heading.first_number = 40
  meeting.add_item(item("Last", "00:05", "00:20"))
  meeting.add_item(item("First", "19:00", "19:10"))
  meeting.add_item(item("Long", "19:10", "00:05"))
  expect meeting.entries().map(it => "{it.number} {it.item.title}")
    == ["40 First", "41 Long", "42 Last"]
}

test "removing an item removes the interests in it, and no others" {
  var meeting = Meeting()
  grants = meeting.add_item(item("Grants", "19:00", "19:10"))
  rents = meeting.add_item(item("Rents", "19:10", "19:20"))
  ada = meeting.add_councillor(Councillor {
    name: "Ada",
    withdrew_from: [grants, rents],
    stayed_for: [grants],
  })

  meeting.remove_item(grants)
  expect meeting.councillors[ada] == Councillor { name: "Ada", withdrew_from: [rents] }
}
