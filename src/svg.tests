test "a name can't add markup or break the file" {
  name = "R&D <b>\u{1}"
  file = document(10.0, 10.0, name, [group(name, [text(name, 0.0, 0.0, Font {})])])
  expect file.count("R&amp;D &lt;b&gt;\u{fffd}") == 3
}

test "coordinates are rounded" {
  expect rect(Area { x: 1.0 / 3.0, y: 2.0, width: 3.0, height: 4.5 }, :paper).text()
    == `<rect x="0.33" y="2" width="3" height="4.5" fill="#ffffff"/>` + "\n"
}

expect Font {}.shorten("Salaries", 60.0) == "Salaries"
expect Font {}.shorten("Salaries and wages", 60.0) == "Salaries…"

test "shortened text fits" (words: Text, weight: Weight, extra: u8) {
  font = Font { weight }
  room = 13.0 + F64(extra)
  expect font.width(font.shorten(words, room)) <= room + 0.001
}

// Liberation Sans is drawn to Helvetica's widths. These were measured in it, in a browser.
test "a title with wide letters or line breaks gets the room that it's drawn in" {
  (title, drawn) = each(("Щ—шæœ", 56.2), ("Union\nund\nDunn", 93.3), ("\u{1}", 12.3))
  expect Font { weight: :bold }.width(title) >= drawn
}

// The widths of bold Latin, Greek and Cyrillic letters, in hundredths of the font's size.
const measured_widths: List<(Int, Text)> = [
  (24, "'"),
  (28, ",./I\\ijl|¦·ÌÍÎÏìíîïĨĩĪīĬĭĮįİıĵĺļłſΐΙΪίιϊІЇіїј‘’"),
  (33, "!()-:;[]`ft¡¨²³´¸¹ţŧ"),
  (35, "•"),
  (37, "ªº"),
  (39, "*r\{}ľŕŗř"),
  (40, "°"),
  (42, "гѓ"),
  (45, "έξτ"),
  (46, "ζ"),
  (47, "\"Ίε"),
  (48, "ŀť"),
  (49, "т"),
  (50, "zźżžзкќ“”„"),
  (52, "ς"),
  (54, "θ"),
  (55, "¯±÷эє"),
  (56, "#$0123456789J_aceksvxy¢£¤¥§«¶»àáâãäåçèéêëýÿāăąćĉċčēĕėęěĳĴķĸśŝşšŷγκλνЈаесухѐёѕў–€"),
  (57, "ЃГ"),
  (58, "+<=>^~¬µ×ΰυχϋύчя−"),
  (60, "ΓΣнпџ"),
  (61, "?FLTZbdghnopqu¿ßðñòóôõöøùúûüþđĝğġģĥħĹĻĽĿŁńņňŋōŏőŢŤŦũūŭůűųŹŻŽΖΤάήαβδημοόЌКТвийорцьђћѝ"),
  (62, "ρЎУб"),
  (63, "Зд"),
  (64, "Ξл"),
  (67, "EPSVXYÈÉÊËÝÞĒĔĖĘĚŚŜŞŠŶŸΕΛΡΥΧΫЀЁЅЕРХ"),
  (68, "σ"),
  (70, "ЛЧ"),
  (71, "ŉЄДЭж"),
  (72, "&ABCDHKNRUÀÁÂÃÄÅÇÐÑÙÚÛÜĀĂĄĆĈĊČĎďĐĤĦĶŃŅŇŊŔŖŘŨŪŬŮŰŲΆΑΒΔΗΚΝΠφЍЏАБВИЙНПСЬЯ"),
  (73, "Цъ"),
  (74, "©®м"),
  (75, "ψ"),
  (77, "π"),
  (78, "GOQwÒÓÔÕÖØĜĞĠĢĲŌŎŐŵΘΟО"),
  (80, "Ω"),
  (81, "Ψ"),
  (82, "ΌΦ"),
  (83, "M¼½¾ΜМш"),
  (84, "Ώωώщ"),
  (85, "ΈФыю"),
  (87, "Ъ"),
  (88, "Ћф"),
  (89, "%mæЂ"),
  (90, "Ж"),
  (91, "Ήњ"),
  (93, "Ύ"),
  (94, "WœŴ"),
  (97, "љ"),
  (98, "@Ы"),
  (100, "ÆŒШ—―…‰™←→"),
  (102, "Щ"),
  (103, "Ю"),
  (106, "Њ"),
  (109, "Љ"),
  (111, "№"),
]

test "no letter of a title is drawn wider than its estimate" {
  font = Font { size: 100.0, weight: :bold }
  for (width, letters) in measured_widths {
    expect letters.char_list().filter(letter => font.width("{letter}").round() < F64(width)) == []
  }
}
