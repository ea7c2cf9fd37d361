test "every minute of the day is read, with or without a leading zero" {
  hour = each(0..24)
  for minute in 0..60 {
    expect parse("{hour}:{minute.zero_pad(2)}") == 60 * hour + minute
    expect parse("{hour.zero_pad(2)}:{minute.zero_pad(2)}") == 60 * hour + minute
  }
}

test "any other form of time is refused" {
  expect parse(each("", "9", "930", ":30", "9:", "9:3", "09:3", "9:030", "009:30", "9.30")) is none
  expect parse(each("24:00", "9:60", "+9:30", "-0:30", "9:+3", " 9:30", "9:30 ", "9:3a")) is none
  expect parse(each("9:30:00", "9:30am", "٩:30", "1::30")) is none
}
