import ./helpers { calendar_on, date, week, weeks }
import ./rota { FormerRound }

test "a week's flowers go out on Friday, and its cutoff is on Tuesday" {
  monday = calendar_on("2027-03-01")
  expect monday.delivery_date(week(0)) == date("2027-03-05")
  expect monday.coming_cutoff(week(0))?.date == date("2027-03-02")
  expect monday.delivery_date(week(44)) == date("2028-01-07")
}

test "a week runs from Monday to Sunday" {
  expect calendar_on(each("2027-03-01", "2027-03-07")).this_week() == week(0)
  expect calendar_on("2027-03-08").this_week() == week(1)
}

test "a week is upcoming until the end of its delivery day" {
  expect calendar_on("2027-03-05", hour: 23).upcoming_week() == week(0)
  expect calendar_on("2027-03-06", hour: 0).upcoming_week() == week(1)
}

test "a cutoff passes on the hour" {
  expect calendar_on("2027-03-02", hour: 17).first_open_week() == week(0)
  expect calendar_on("2027-03-02", hour: 18).first_open_week() == week(1)
}

test "a cutoff can be in the week before its delivery" {
  timetable = Timetable { delivery_day: :monday, cutoff_day: :thursday }
  friday = calendar_on("2027-03-05", timetable: timetable)
  expect friday.coming_cutoff(week(1)) is none
  expect friday.coming_cutoff(week(2))?.date == date("2027-03-11")
  expect friday.upcoming_week() == week(1) and friday.first_open_week() == week(2)
}

test "a trip covers just the weeks whose delivery day is in it" {
  monday = calendar_on("2027-03-01")
  expect monday.weeks_delivering(date("2027-03-12"), date("2027-03-26")) == weeks(1, 3)
  expect monday.weeks_delivering(date("2027-03-13"), date("2027-03-25")) == weeks(2, 2)
  expect monday.weeks_delivering(date("2027-03-13"), date("2027-03-18")) is none
}

test "neighboring weeks share a span if they belong together" {
  unsorted = [week(4), week(1), week(2), week(5)]
  expect spans(unsorted, (_, _) => true) == [weeks(1, 2), weeks(4, 5)]
  expect spans(unsorted, (a, _) => a != week(4)) == [weeks(1, 2), weeks(4, 4), weeks(5, 5)]
  expect spans([], (_, _) => true).is_empty()
}

test "each week goes by its own round, and a later cutoff closes with the next week's" {
  sundays = Timetable { delivery_day: :sunday, cutoff_day: :saturday }
  mondays = Timetable { delivery_day: :monday, cutoff_day: :wednesday, cutoff_hour: 12 }
  rota = Rota { round: 1, former: [FormerRound { round: 0, until: week(1) }] }
  wednesday = date("2027-03-03").day_number()
  almanac = Almanac { timetables: [sundays, mondays], former_days: [], day: wednesday, hour: 11 }
  (before, after) = (almanac.calendar(rota), Almanac { ..almanac, hour: 12 }.calendar(rota))
  expect before.dated(weeks(0, 1))
    == DatedSpan { span: weeks(0, 1), from: date("2027-03-07"), through: date("2027-03-08") }
  expect before.coming_cutoff(week(each(0, 1)))?.date == date("2027-03-03")
  expect before.first_open_week() == week(0) and after.first_open_week() == week(2)
}
