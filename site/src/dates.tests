const fourth_of_march = Date { year: 2019, month: 3, day: 4 }

fn date_in(text: Str, order: Order = :day_first) -> Written? { read_start(text, order)?.0 }

test "a date can be written in many ways" {
  text = each(
    "2019-03-04",
    "2019/3/4",
    "4/3/2019",
    "04.03.2019",
    "4 March 2019",
    "4-MAR-2019",
    "March 4, 2019",
    "Mar. 4th 2019",
    "Monday, March 4th, 2019",
    "Mon the 4th of March, 2019",
  )
  expect read_start("{text}: rain", :day_first) == some((Written.whole(fourth_of_march), ": rain"))
}

expect date_in("3/4/2019", order: :month_first) == Written.whole(fourth_of_march)
expect date_in("2019-03-04", order: :month_first) == Written.whole(fourth_of_march)
expect date_in(each("29 February 2019", "2019-13-01", "3/14/2019")) == Written.no_such_day
expect date_in(each("4 March", "Monday, March 4", "4/3/19")) == Written.no_year

expect date_in(each("", "March 2019", "4 marchers", "1.2.3", "555-123-4567", "8/10", "Monday"))
  is none

expect date_in(each("4 Marhc 2019", "Spet. 4, 2019", "4. Oktober 2019", "4/3/20199"))
  == Written.mistyped

expect date_in(each("Day 4, 2019", "12 Monkeys 1995", "Mary 4", "120/80/100", "100.1.1.1")) is none

expect long(fourth_of_march) == "4 March 2019"

test "any date that the page saves reads back" (date: Date, order: Order) {
  expect date_in("{date}", order: order) == Written.whole(date)
}

test "any date that the page shows reads back" (date: Date, order: Order) {
  if date.year >= 1000 {
    expect date_in(long(date), order: order) == Written.whole(date)
  }
}
