// What the florist has to make each week.
import calls
import time { Date }
import zone { LocalTime }
import server/backend { Now, Staff }
import ./access { Opened }
import ./calendar { Almanac, Week }
import ./rota { Rota, RoundId }
import ./run { Run }
import ./state { Closures, Delivery, Shop, State, Subscription }
import ./timeline { Slot }

// One subscription's part in a week.
pub data Stop {
  key id: Text,
  name: Text,
  delivery: Delivery,
  bought: Int,
  round: RoundId,
  slot: Slot,
}

fn Stop.is_listed(self) -> Bool { @slot.status is not :paused | :closed }

fn Stop.is_on_list_of(self, round: RoundId) -> Bool { @round == round and @is_listed() }

// A round matters in a week if it's offered, or else if it has something in that week. On the
// week's screen that's anyone on its list, even a miss, which the florist may want to undo. In the
// forecast it's only a bouquet that's counted, which a miss isn't.
fn rounds_that_matter(
  rounds: [RoundId],
  shop: Shop,
  has_something: fn(RoundId) -> Bool,
) -> List<RoundId> {
  rounds.filter(round => shop.rounds[round].is_offered or has_something(round))
}

pub data RoundList {
  key round: RoundId,
  date: Date,
  closure: Text?,      // The reason, if the round is closed.
  cutoff: LocalTime?,  // This is none once it has passed.
  stops: List<Stop>,
}

pub data Board {
  week: Week,
  date: Date,  // That of its first round.
  weeks_from_now: Int,
  rounds: List<RoundList>,  // Those that are shown, in order of day.
  paused: List<Stop>,
}

// Gives the week that has this day, or else the one that the florist is working on.
export query week_of(staff: Staff, db: State, now: Now, day: Date?) -> Board {
  (all, almanac, closures) = (access.all(db, staff), db.almanac(now), db.all_closures())
  week = match day {
    some(date) => calendar.week_of(date) else fail calls.not_found("There's no such week.")
    none => working_week(db.settings(), all, closures, almanac)
  }

  stops = all.filter_map(opened => stop_in(week, opened, closures, almanac))
  shown = shown_lists(week, stops, db.settings(), closures, almanac)
  Board {
    week,
    date: shown.first()?.date
      else almanac.of_round(almanac.rounds_by_day(week)[0]).delivery_date(week),
    weeks_from_now: week - almanac.this_week(),
    rounds: shown,
    paused: stops.filter(stop => stop.slot.status is :paused),
  }
}

fn shown_lists(
  week: Week,
  stops: [Stop],
  shop: Shop,
  closures: Closures,
  almanac: Almanac,
) -> List<RoundList> {
  // Each bouquet is on its own round's list and on no other, and no round is listed twice.
  claim every stop in stops {
    if stop.is_listed() and stop.round < almanac.timetables.size {
      any list in result { list.stops.has(stop) }
    }
  }

  claim every list in result {
    every stop in list.stops { stops.has(stop) and stop.round == list.round }
  }

  claim every j in 0..result.size {
    every i in 0..j { result[i].round != result[j].round }
  }

  shown = rounds_that_matter(almanac.rounds_by_day(week), shop, round => {
    stops.any(stop => stop.is_on_list_of(round))
  })

  shown.map(round => list_of(week, round, stops, closures, almanac))
}

// The present week, until the last round that it shows is over.
fn working_week(shop: Shop, all: [Opened], closures: Closures, almanac: Almanac) -> Week {
  week = almanac.this_week()

  // A stop takes a whole run to be laid out, so this only looks at the runs on that round.
  shown = rounds_that_matter(almanac.rounds(), shop, round => {
    all.any(opened => {
      opened.subscription.run.rota.round_in(week) == round
        and stop_in(week, opened, closures, almanac) is some(stop)
        and stop.is_on_list_of(round)
    })
  })

  rounds = if shown.is_empty() { almanac.rounds() } else { shown }
  if rounds.any(round => almanac.is_ahead(week, round)) { week } else { week + 1 }
}

fn stop_in(week: Week, opened: Opened, closures: Closures, almanac: Almanac) -> Stop? {
  Subscription { customer, delivery, run, .. } = opened.subscription
  slots = timeline.slots(run, closures.weeks(run.rota), almanac.calendar(run.rota))
  slot = try slots.first_where(it => it.week == week)
  round = run.rota.round_in(week)
  Stop { id: opened.id, name: customer.name, delivery, bought: run.bought, round, slot }
}

fn list_of(
  week: Week,
  round: RoundId,
  stops: [Stop],
  closures: Closures,
  almanac: Almanac,
) -> RoundList {
  claim result.round == round
  claim every stop in stops {
    result.stops.has(stop) == (stop.round == round and stop.is_listed())
  }

  claim every stop in result.stops { stops.has(stop) }

  calendar = almanac.of_round(round)
  RoundList {
    round,
    date: calendar.delivery_date(week),
    closure: closures.reason(week, round),
    cutoff: calendar.coming_cutoff(week),
    stops: stops.filter(stop => stop.is_on_list_of(round)),
  }
}

// `count` includes the bouquets that are already `delivered`.
pub data RoundCount {
  week: Week,
  round: RoundId,
  date: Date,
  count: Int,
  delivered: Int,
  is_closed: Bool,
  is_past: Bool,
}

pub data WeekCount {
  key week: Week,
  date: Date,  // That of its first round that matters.
  count: Int,
  is_closed: Bool,
  rounds: List<RoundCount>,  // All of them, in order of day.
}

pub data Outlook {
  coming: List<WeekCount>,     // Each week for a year.
  unmarked: List<RoundCount>,  // The past rounds that still have bouquets to mark.
}

export query outlook(staff: Staff, db: State, now: Now) -> Outlook {
  (all, almanac, closures) = (access.all(db, staff), db.almanac(now), db.all_closures())
  (tally, shop) = (Tally.of_all(all, closures), db.settings())
  first = working_week(shop, all, closures, almanac)
  past = tally.scheduled.keys().filter(((week, round)) => not almanac.is_ahead(week, round))
  Outlook {
    coming: List.filled_by(52, ahead => tally.week_count(first + ahead, shop, closures, almanac)),
    unmarked: past
      .map(((week, round)) => tally.round_count(week, round, closures, almanac))
      .sorted_by(it => it.date.day_number()),
  }
}

type Tally {
  scheduled: Map<(Week, RoundId), Int> = Map(),
  delivered: Map<(Week, RoundId), Int> = Map(),
}

fn Tally.of_all(all: [Opened], closures: Closures) -> Tally {
  // A round's figures are the number of runs that are on it that week, and have such a bouquet.
  claim every week: Week {
    every round: RoundId {
      (result.scheduled.get((week, round)) else 0)
          == all.count(it => is_scheduled(it.subscription.run, closures, week, round))
        and (result.delivered.get((week, round)) else 0)
          == all.count(it => is_delivered(it.subscription.run, week, round))
    }
  }

  var tally = Tally {}
  for opened in all { tally.add(opened.subscription.run, closures) }

  tally
}

spec fn is_scheduled(run: Run, closures: Closures, week: Week, round: RoundId) -> Bool {
  run.rota.round_in(week) == round
    and if run.schedule(closures.weeks(run.rota)) returns weeks { weeks.has(week) }
}

spec fn is_delivered(run: Run, week: Week, round: RoundId) -> Bool {
  run.rota.round_in(week) == round and run.delivered.has(week)
}

fn Tally.add(edit self, run: Run, closures: Closures) {
  claim every week: Week {
    every round: RoundId {
      (@scheduled.get((week, round)) else 0)
          == ((old @scheduled).get((week, round)) else 0)
            + (if is_scheduled(run, closures, week, round) { 1 } else { 0 })
        and (@delivered.get((week, round)) else 0)
          == ((old @delivered).get((week, round)) else 0)
            + (if is_delivered(run, week, round) { 1 } else { 0 })
    }
  }

  add_one_each(edit @scheduled, run.schedule(closures.weeks(run.rota)), run.rota)
  add_one_each(edit @delivered, run.delivered.keys(), run.rota)
}

fn add_one_each(edit counts: Map<(Week, RoundId), Int>, weeks: [Week], rota: Rota) {
  proved require every j in 0..weeks.size {
    every i in 0..j { weeks[i] != weeks[j] }
  }

  claim has_one_more_each(counts, old counts, weeks, rota)

  for done, week in weeks {
    invariant has_one_more_each(counts, old counts, weeks[..done], rota)

    counts.get_or_insert((week, rota.round_in(week)), 0) += 1
  }
}

spec fn has_one_more_each(
  counts: Map<(Week, RoundId), Int>,
  old_counts: Map<(Week, RoundId), Int>,
  weeks: [Week],
  rota: Rota,
) -> Bool {
  every week: Week {
    every round: RoundId {
      (counts.get((week, round)) else 0)
        == (old_counts.get((week, round)) else 0)
          + (if weeks.has(week) and rota.round_in(week) == round { 1 } else { 0 })
    }
  }
}

fn Tally.count(self, week: Week, round: RoundId) -> Int {
  (@scheduled.get((week, round)) else 0) + (@delivered.get((week, round)) else 0)
}

fn Tally.round_count(
  self,
  week: Week,
  round: RoundId,
  closures: Closures,
  almanac: Almanac,
) -> RoundCount {
  RoundCount {
    week,
    round,
    date: almanac.of_round(round).delivery_date(week),
    count: @count(week, round),
    delivered: @delivered.get((week, round)) else 0,
    is_closed: closures.has(week, round),
    is_past: not almanac.is_ahead(week, round),
  }
}

fn Tally.week_count(
  self,
  week: Week,
  shop: Shop,
  closures: Closures,
  almanac: Almanac,
) -> WeekCount {
  claim result.count == result.rounds.sum(it => it.count)
  claim result.rounds.map(it => it.round) == almanac.rounds_by_day(week)

  by_day = almanac.rounds_by_day(week)
  rounds = by_day.map(round => @round_count(week, round, closures, almanac))
  counted = rounds_that_matter(by_day, shop, round => @count(week, round) > 0)
  WeekCount {
    week,
    date: almanac.of_round(counted.first() else by_day[0]).delivery_date(week),
    count: rounds.sum(it => it.count),
    is_closed: rounds.all(it => it.is_closed),
    rounds,
  }
}
