fn are_one_division(first: Str, second: Str) -> Bool {
  var roster = Roster.new()
  roster.name_for(first, 2) == roster.name_for(second, 3)
}

test "every letter of every alphabet matches its capital and its small form" {
  for code in 0..=0x10ffff {
    letter = Char.of(u32(code)) else continue
    if not unicode.is_upper(letter) and not unicode.is_lower(letter) { continue }

    name = "{letter}"
    expect are_one_division(name, unicode.upper(name))
    expect are_one_division(name, unicode.lower(name))
  }
}

test "Turkish names match their Turkish capitals" {
  (name, capitals) = each(("Türkiye", "TÜRKİYE"), ("Diyarbakır", "DİYARBAKIR"), ("izmir", "İzmir"))
  expect are_one_division(name, capitals)
}

test "an accent still tells two divisions apart" {
  (first, second) = each(("Île", "Ile"), ("Région", "REGION"), ("Żory", "Zory"), ("Lìn", "LÍN"))
  expect not are_one_division(first, second)
}
