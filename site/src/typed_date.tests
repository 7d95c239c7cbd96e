fn outcome(day: Str, month: Month, year: Str) -> Text {
  "{read(day, month, year)}" catch refusal { refusal.name }
}

test outcome {
  "20", 3, "2020"                => "2020-03-20"
  " 04 ", 3, " 2019 "            => "2019-03-04"
  "29", 2, "2020"                => "2020-02-29"
  "1", 1, "1000"                 => "1000-01-01"
  "31", 12, "9999"               => "9999-12-31"
  "", 3, "2019"                  => "missing"
  "4", 3, " "                    => "missing"
  "31", 12, "999"                => "wrong_year"
  "1", 1, "10000"                => "wrong_year"
  "4", 3, "19"                   => "wrong_year"
  "4", 3, "-2019"                => "wrong_year"
  "4", 3, "2o19"                 => "wrong_year"
  "4", 3, "99999999999999999999" => "wrong_year"
  "29", 2, "2019"                => "no_such_day"
  "29", 2, "1900"                => "no_such_day"
  "31", 4, "2019"                => "no_such_day"
  "0", 3, "2019"                 => "no_such_day"
  "4.5", 3, "2019"               => "no_such_day"
}
