test "a name can't add markup or break the file" {
  name = "R&D <b>\u{1}"
  file = document(10.0, 10.0, name, [group(name, [text(name, 0.0, 0.0, Font {})])])
  expect file.count("R&amp;D &lt;b&gt;\u{fffd}") == 3
}

test "coordinates are rounded" {
  expect rect(Area { x: 1.0 / 3.0, y: 2.0, width: 3.0, height: 4.5 }, :paper).text()
    == `<rect x="0.33" y="2" width="3" height="4.5" fill="#ffffff"/>` + "\n"
}

expect Font {}.shorten("Salaries", 60.0) == "Salaries"
expect Font {}.shorten("Salaries and wages", 60.0) == "Salaries…"

test "shortened text fits" (words: Text, weight: Weight, extra: u8) {
  font = Font { weight }
  room = 13.0 + F64(extra)
  expect font.width(font.shorten(words, room)) <= room + 0.001
}

// Liberation Sans is drawn to Helvetica's widths. These were measured in it, in a browser.
test "a title with wide letters or line breaks gets the room that it's drawn in" {
  (title, drawn) = each(("Щ—шæœ", 56.2), ("Union\nund\nDunn", 93.3), ("\u{1}", 12.3))
  expect Font { weight: :bold }.width(title) >= drawn
}
