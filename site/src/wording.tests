import ../../share/samples { day }

test "a job that's due in a day less than three months isn't said to be due in two" {
  expect from_today(day(91), day(0)) == "in 3 months"
  expect from_today(day(-1_094), day(0)) == "3 years ago"
}

test "a distant date is given to the nearest day, month or year" {
  for count in 2..=4_000 {
    [_, number, unit] =
      from_today(day(count), day(0)).words().list().map(word => Text(word)) else never
    length = match unit {
      "days" => 1.0
      "months" => 365.0 / 12.0
      else => 365.0
    }

    expect number.to_float() == (F64(count) / length).round()
  }
}
