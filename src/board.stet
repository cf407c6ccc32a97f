// What the florist has to make each week.
import calls
import time { Date }
import zone { LocalTime }
import server/backend { Now, Staff }
import ./access { Opened }
import ./calendar { Almanac, Week }
import ./rota { Rota, RoundId }
import ./run { Run }
import ./state { Closures, Delivery, Shop, State, Subscription }
import ./timeline { Slot }

// One subscription's part in a week.
pub data Stop {
  key id: Text,
  name: Text,
  delivery: Delivery,
  bought: Int,
  round: RoundId,
  slot: Slot,
}

fn Stop.is_listed(self) -> Bool { @slot.status is not :paused | :closed }

pub data RoundList {
  key round: RoundId,
  date: Date,
  closure: Text?,      // The reason, if the round is closed.
  cutoff: LocalTime?,  // This is none once it has passed.
  stops: List<Stop>,
}

pub data Board {
  week: Week,
  date: Date,  // That of its first round.
  weeks_from_now: Int,
  rounds: List<RoundList>,  // Those that are shown, in order of day.
  paused: List<Stop>,
}

// Gives the week that has this day, or else the one that the florist is working on.
export query week_of(staff: Staff, db: State, now: Now, day: Date?) -> Board {
  (all, today, closures) = (access.all(db, staff), db.almanac(now), db.all_closures())
  week = match day {
    some(date) => calendar.week_of(date) else fail calls.not_found("There's no such week.")
    none => working_week(db.settings(), all, closures, today)
  }

  stops = all.filter_map(opened => stop_in(week, opened, closures, today))
  lists = today.rounds_by_day(week).map(round => list_of(week, round, stops, closures, today))
  shown = lists.filter(it => db.settings().rounds[it.round].is_offered or not it.stops.is_empty())
  Board {
    week,
    date: (shown.first() else lists[0]).date,
    weeks_from_now: week - today.this_week(),
    rounds: shown,
    paused: stops.filter(stop => stop.slot.status is :paused),
  }
}

// The present week, until the last round that it shows is over.
fn working_week(shop: Shop, all: [Opened], closures: Closures, today: Almanac) -> Week {
  week = today.this_week()
  shown = today.rounds().filter(round => {
    shop.rounds[round].is_offered or all.any(opened => {
      opened.subscription.run.rota.round_in(week) == round
        and stop_in(week, opened, closures, today) is some(stop)
        and stop.is_listed()
    })
  })

  rounds = if shown.is_empty() { today.rounds() } else { shown }
  if rounds.any(round => today.is_ahead(week, round)) { week } else { week + 1 }
}

fn stop_in(week: Week, opened: Opened, closures: Closures, today: Almanac) -> Stop? {
  Subscription { customer, delivery, run, .. } = opened.subscription
  slots = timeline.slots(run, closures.weeks(run.rota), today.calendar(run.rota))
  slot = try slots.first_where(it => it.week == week)
  round = run.rota.round_in(week)
  Stop { id: opened.id, name: customer.name, delivery, bought: run.bought, round, slot }
}

fn list_of(
  week: Week,
  round: RoundId,
  stops: [Stop],
  closures: Closures,
  today: Almanac,
) -> RoundList {
  days = today.of_round(round)
  RoundList {
    round,
    date: days.delivery_date(week),
    closure: closures.reason(week, round),
    cutoff: days.coming_cutoff(week),
    stops: stops.filter(stop => stop.round == round and stop.is_listed()),
  }
}

// `count` includes the bouquets that are already `delivered`.
pub data RoundCount {
  week: Week,
  round: RoundId,
  date: Date,
  count: Int,
  delivered: Int,
  is_closed: Bool,
  is_past: Bool,
}

pub data WeekCount {
  key week: Week,
  date: Date,  // That of its first round that's offered or has a bouquet.
  count: Int,
  is_closed: Bool,
  rounds: List<RoundCount>,  // All of them, in order of day.
}

pub data Outlook {
  coming: List<WeekCount>,     // Each week for a year.
  unmarked: List<RoundCount>,  // The past rounds that still have bouquets to mark.
}

export query outlook(staff: Staff, db: State, now: Now) -> Outlook {
  (all, today, closures) = (access.all(db, staff), db.almanac(now), db.all_closures())
  (tally, shop) = (Tally.of_all(all, closures), db.settings())
  first = working_week(shop, all, closures, today)
  past = tally.scheduled.keys().filter(((week, round)) => not today.is_ahead(week, round))
  Outlook {
    coming: List.filled_by(52, ahead => tally.week_count(first + ahead, shop, closures, today)),
    unmarked: past
      .map(((week, round)) => tally.round_count(week, round, closures, today))
      .sorted_by(it => it.date.day_number()),
  }
}

type Tally {
  scheduled: Map<(Week, RoundId), Int> = Map(),
  delivered: Map<(Week, RoundId), Int> = Map(),
}

fn Tally.of_all(all: [Opened], closures: Closures) -> Tally {
  // A round's figures are the number of runs that are on it that week, and have such a bouquet.
  claim every week: Week {
    every round: RoundId {
      (result.scheduled.get((week, round)) else 0)
          == all.count(it => is_scheduled(it.subscription.run, closures, week, round))
        and (result.delivered.get((week, round)) else 0)
          == all.count(it => is_delivered(it.subscription.run, week, round))
    }
  }

  var tally = Tally {}
  for opened in all { tally.add(opened.subscription.run, closures) }

  tally
}

spec fn is_scheduled(run: Run, closures: Closures, week: Week, round: RoundId) -> Bool {
  run.rota.round_in(week) == round
    and if run.schedule(closures.weeks(run.rota)) returns weeks { weeks.has(week) }
}

spec fn is_delivered(run: Run, week: Week, round: RoundId) -> Bool {
  run.rota.round_in(week) == round and run.delivered.has(week)
}

fn Tally.add(edit self, run: Run, closures: Closures) {
  claim every week: Week {
    every round: RoundId {
      (@scheduled.get((week, round)) else 0)
          == ((old @scheduled).get((week, round)) else 0)
            + (if is_scheduled(run, closures, week, round) { 1 } else { 0 })
        and (@delivered.get((week, round)) else 0)
          == ((old @delivered).get((week, round)) else 0)
            + (if is_delivered(run, week, round) { 1 } else { 0 })
    }
  }

  add_one_each(edit @scheduled, run.schedule(closures.weeks(run.rota)), run.rota)
  add_one_each(edit @delivered, run.delivered.keys(), run.rota)
}

fn add_one_each(edit counts: Map<(Week, RoundId), Int>, weeks: [Week], rota: Rota) {
  for week in weeks { counts.get_or_insert((week, rota.round_in(week)), 0) += 1 }
}

fn Tally.round_count(
  self,
  week: Week,
  round: RoundId,
  closures: Closures,
  today: Almanac,
) -> RoundCount {
  delivered = @delivered.get((week, round)) else 0
  RoundCount {
    week,
    round,
    date: today.of_round(round).delivery_date(week),
    count: delivered + (@scheduled.get((week, round)) else 0),
    delivered,
    is_closed: closures.has(week, round),
    is_past: not today.is_ahead(week, round),
  }
}

fn Tally.week_count(self, week: Week, shop: Shop, closures: Closures, today: Almanac) -> WeekCount {
  rounds = today.rounds_by_day(week).map(round => @round_count(week, round, closures, today))
  first = rounds.first_where(it => shop.rounds[it.round].is_offered or it.count > 0) else rounds[0]
  WeekCount {
    week,
    date: first.date,
    count: rounds.sum(it => it.count),
    is_closed: rounds.all(it => it.is_closed),
    rounds,
  }
}
