import ../../share/odometer { day }

test "a job that's due in a day less than three months isn't said to be due in two" {
  expect from_today(day(91), day(0)) == "in 3 months"
  expect from_today(day(-1_094), day(0)) == "3 years ago"
}
