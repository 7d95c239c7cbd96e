import time { Date }

const monday = Written.whole(Date { year: 2019, month: 3, day: 4 })
const sunday = Written.whole(Date { year: 2019, month: 3, day: 10 })

test "a weekday or a time can be written in many ways" {
  text = each(
    "Monday evening\n",
    "Tuesday",
    "Mon.:",
    "at 9:15:32 PM",
    "9 o’clock at night",
    "21h14",
    "10.30",
    "T21:14",
    "T21:14:05.250-05:00\n",
  )
  expect is_stamp(text, monday)
}

test "a number, a range or any other word isn't part of a stamp" {
  text = each("", "at", "7", "2114", "25:00", "9:75", "8/10", "£12.50", "Mon–Tue", "9pm GMT", "Tea")
  expect not is_stamp(text, monday)
}

test "Sun is only a weekday on a Sunday" {
  text = each("Sun", "sun.", "(Sun) 9pm")
  expect is_stamp(text, sunday) and not is_stamp(text, monday)
}
