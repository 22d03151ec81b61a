expect words(1) == "1 word" and words(1200) == "1,200 words"
expect long_date(time.Date { year: 2027, month: 1, day: 10 }) == "Sunday 10 January 2027"
expect listed([]) == "" and listed(["Ada"]) == "Ada" and listed(["1", "2", "3"]) == "1, 2 and 3"

test "a ribbon has the whole name only where a surname is shared" {
  names: List<Text> = ["Ada Pike", "Bo Pike", "Cy de Vere", "Di"]
  expect names.map(name => short_name(name, names)) == ["Ada Pike", "Bo Pike", "Vere", "Di"]
}
