import ./helpers { date, numbers, run_of, week, week_set }

test "a run comes weekly, or every other week" {
  expect numbers(run_of(3)) == [0, 1, 2]
  expect numbers(run_of(3, :every_other_week)) == [0, 2, 4]
  expect numbers(run_of(0)).is_empty()
}

test "a week that's both paused and closed moves the end just once" {
  run = Run { ..run_of(4), paused: week_set([1, 2]) }
  expect numbers(run) == [0, 3, 4, 5]
  expect numbers(run, closed: [2]) == [0, 3, 4, 5]
  expect numbers(run, closed: [2, 3]) == [0, 4, 5, 6]
}

test "an every-other-week run keeps its rhythm, and ignores its weeks off" {
  expect numbers(run_of(3, :every_other_week), closed: [2]) == [0, 4, 6]
  expect numbers(run_of(3, :every_other_week), closed: [1, 3]) == [0, 2, 4]
}

test "a delivered bouquet leaves the schedule, and the others stay put" {
  var run = run_of(3)
  run.delivered[week(1)] = date("2027-03-12")
  expect numbers(run) == [0, 2]
}

type Soon = Int where 0 <= it <= 20

// The model is a paper diary: cross a bouquet out, and write it in again after the last one.
test "the schedule matches moving bouquets one at a time" (
  bought: Soon,
  rhythm: Rhythm,
  paused: List<Soon>,
  closed: List<Soon>,
) {
  step = if rhythm is :weekly { 1 } else { 2 }
  var diary = List.filled_by(bought, i => i * step)
  for number in 0..=20 {
    if not (paused.has(number) or closed.has(number)) { continue }
    place = diary.find(number) else continue
    diary.push(diary[diary.size - 1] + step)
    _ = diary.remove(place)
  }

  run = Run { ..run_of(bought, rhythm), paused: week_set(paused.map(it => Int(it))) }
  expect numbers(run, closed.map(it => Int(it))) == diary
}
