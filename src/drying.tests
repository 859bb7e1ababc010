const tape = [
  Entry { humidity: 80, minutes: 2160 },
  Entry { humidity: 40, minutes: 600 },
  Entry { humidity: 60, minutes: 1080 },
]

test "a humidity in the table gets its own time" {
  expect drying_time(tape, 40) == 600
  expect drying_time(tape, 60) == 1080
  expect drying_time(tape, 80) == 2160
}

test "a humidity between two entries gets the longer time" {
  expect drying_time(tape, each(41, 59)) == 1080

  backward = [Entry { humidity: 40, minutes: 900 }, Entry { humidity: 60, minutes: 300 }]
  expect drying_time(backward, 50) == 900
  expect drying_time(backward, 60) == 300
}

test "air that's drier than the table gets the driest entry's time" {
  expect drying_time(tape, each(0, 39)) == 600
}

test "air that's damper than the table gets no time" {
  expect drying_time(tape, each(81, 100)) is none
  expect drying_time([], 0) is none
}
