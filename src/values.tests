test "lengths of time" {
  expect minutes(each("1h30m", "90m", "1.5h")) == 90
  expect minutes("0.1h") == 6 and minutes("0m") == 0
  expect minutes(each("", "0", "2", "h", "1d", "-1h", "30s", "30m1h", "1h30", "1.01h")) fails _
  expect minutes(each("99999999h", "99999999999999999999h")) fails _
  expect labor("0m") fails Mistake {
    message: "expected at least a minute of labor, but found \"0m\"",
  }
}

test "a length of time reads back as it's written" (length: Minutes) {
  expect minutes(minutes_text(length)) == length
}

test "humidity" {
  expect humidity("0%") == 0 and humidity("100%") == 100
  expect humidity(each("", "%", "55", "101%", "-1%", "55.5%")) fails _
}

test "dates" {
  expect date("2028-02-29").day == 29
  expect date(each("2027-02-29", "1/11/2027")) fails _
}

test "days of the week" {
  expect weekdays(each("sat", "Saturday", "sat-sat")) == [:saturday]
  expect weekdays("mon-wed") == [:monday, :tuesday, :wednesday]
  expect weekdays("sat-mon") == [:saturday, :sunday, :monday]
  expect weekdays(each("", "mon-", "mo", "mon-wed-fri")) fails _
}

test "times of day" {
  expect clock_range("7:00-15:30") == (420, 930)
  expect clock_range("00:00-24:00") == (0, 1440)
  expect clock_range(each("7-15", "07:00", "07:60-09:00", "7:0-9:00", "07:00-24:01")) fails _
  expect clock_text(425) == "07:05"
}

test "each time of day is read on the 24-hour clock, unless it's 1:00 to 5:59" {
  hour = each(0..24)
  for minute in 0..60 {
    past = minute.zero_pad(2)
    for written in ["{hour}:{past}", "{hour.zero_pad(2)}:{past}"] {
      if written.size == 4 and 1 <= hour <= 5 {
        message = "{written} could be morning or afternoon. Write 0{written} or {hour + 12}:{past}"
        expect clock_range("{written}-24:00") fails Mistake { message }
        expect clock_range("00:00-{written}") fails Mistake { message }
      } else {
        expect clock_range("{written}-{written}") == (hour * 60 + minute, hour * 60 + minute)
      }
    }
  }
}

test "a doubtful start is reported first, then a doubtful end, then anything else" {
  expect clock_range(each("1:00-3:30", "1:00-0:30", "1:00-noon", "1:00")) fails Mistake {
    message: "1:00 could be morning or afternoon. Write 01:00 or 13:00",
  }

  expect clock_range(each("7:00-3:30", "25:00-3:30", "noon-3:30")) fails Mistake {
    message: "3:30 could be morning or afternoon. Write 03:30 or 15:30",
  }

  // These aren't times in the morning or the afternoon.
  range = each("1:60-9:00", "1:0-9:00", "1-9")
  expect clock_range(range) fails expected("times on a 24-hour clock such as 07:00-15:30", range)
}
