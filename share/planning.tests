import ./odometer { day, mark }
import ./schedule { driving, repeating }

// At 100 miles a day from 50,000, this falls due `miles / 100` days after day 0.
fn due_in(name: Name, miles: Int) -> Job {
  Job { id: name, name, schedule: repeating(30_000 + miles, none, mark(-300, 20_000)) }
}

fn visit_of(planned: Plan) -> (Date, List<Text>) {
  visit = planned.visit else panic("there's no visit")
  (visit.date, visit.jobs.map(it => "{it.job.name} {planned.miles_given_up(it)}"))
}

test "the visit is on the earliest date, and gathers up to the window's last day" {
  jobs = [due_in("Belt", 3_200), due_in("Tires", 3_199), due_in("Oil", 1_050)]
  expect visit_of(plan(jobs, driving(100), day(0), 21)) == (day(10), ["Oil 0", "Tires 2199"])
}

test "jobs that tie go together, even with no window" {
  jobs = [due_in("Oil", 500), due_in("Tires", 599), due_in("Belt", 600)]
  expect visit_of(plan(jobs, driving(100), day(0), 0)) == (day(5), ["Oil 0", "Tires 0"])
}

test "an overdue job is proposed for today, and the window counts from today" {
  planned = plan(
    [due_in("Tires", 2_100), due_in("Oil", -5_000), due_in("Belt", 50)],
    driving(100),
    day(0),
    21,
  )
  expect visit_of(planned) == (day(0), ["Oil 0", "Belt 0", "Tires 2100"])
  expect planned.overdue_count() == 1
}

test "a job becomes overdue while nobody enters a reading" {
  planned = plan([due_in("Oil", 500), due_in("Tires", 1_000)], driving(100), day(8), 21)
  expect visit_of(planned) == (day(8), ["Oil 0", "Tires 200"])
}

test "the jobs are listed as they fall due, and one with no date stays out of the visit" {
  yearly = Job { id: "1", name: "Inspection", schedule: repeating(none, 12, mark(-336, 20_000)) }
  planned = plan([due_in("Belt", 1), yearly, due_in("Oil", 0)], driving(0), day(0), 90)
  expect planned.forecasts.map(it => Text(it.job.name)) == ["Oil", "Inspection", "Belt"]
  expect visit_of(planned) == (day(0), ["Oil 0", "Inspection 0"])
}

test "there's no visit if nothing has a date" {
  expect plan([], driving(100), day(0), 21).visit is none
  expect plan([due_in("Oil", 500)], driving(0), day(0), 21).visit is none
}

test "any jobs and readings can be planned, on any day" (
  jobs: List<Job>,
  marks: List<Mark>,
  guess: odometer.Miles,
  today: Date,
  days: GatherDays,
) {
  planned = plan(jobs, odometer.trend(marks, guess) else return, today, days)
  for forecast in planned.forecasts { expect planned.miles_given_up(forecast) >= 0 }
}
