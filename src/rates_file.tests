const header = "currency,planned,actual\n"

test "the reporting currency can be listed at par" {
  expect parse(header + "USD,1,1.00\n", "USD") == parse(header, "USD")
}

test "a rate that can't be right is refused" {
  (row, start) = each(
    ("EUR,1,1", "'EUR' is listed twice"),
    ("USD,1,1.1", "'USD' is the reporting currency"),
    ("GBP,0,1", "the planned rate has to be above zero"),
    ("GBP,1,-1", "the actual rate has to be above zero"),
    ("GBP,1,n/a", "the actual rate has to be a number"),
  )

  text = "{header}EUR,1.1,1.2\n{row}\n"
  problem = {
    _ = parse(text, "USD")
    panic("it was accepted")
  } catch e {
    e
  }

  expect problem.line == 3 and problem.message.starts_with(start)
}
