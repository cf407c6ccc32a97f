// Trips: the dates when a customer is away. This file has what a run saves of them. Its parts have
// the calls, the weeks that trips pause, and what a closure does to those.
part trips/calls, trips/weeks, trips/closures

import calls
import time { Date }
import server/backend { Now, User }
import server/store
import ./access { keeps_its_recipient, saved_run, spares_the_others }
import ./calendar { Almanac, Calendar, Span, Week }
import ./deadlines
import ./pauses
import ./rules
import ./run { Run }
import ./run_proofs { dates_stay, earlier_weeks_are_spared }
import ./state { Closures, State }

// The first and last days that a customer is away.
pub data Trip { from: Date, through: Date }

// Those that are over don't count. `rules.are_within_limit` has its own copy of both these limits.
const max_trips = 20

// A new time zone can turn the shop's clock back, so a trip isn't forgotten as soon as it's over.
const days_kept = 7

// The numbers only say which came later. A resumption is noted once, and not with each trip, so
// that many trips and many weeks don't multiply.
pub data Trips { entered: Map<Trip, Int> = Map(), resumed: Map<Week, Int> = Map() }

pub Trips is store.Row {
  version = 2

  // Each trip used to have all the weeks resumed since it was entered, so a later one had fewer.
  fn upgrade(take old: Map<Trip, Set<Week>>) -> Trips {
    var trips = Trips {}
    for trip, weeks in old {
      number = -weeks.size
      trips.entered[trip] = number
      for week in weeks {
        trips.resumed[week] = max(number + 1, trips.resumed.get(week) else number)
      }
    }

    trips
  }
}

pub fn Trips.is_resumed(self, week: Week, since: Trip) -> Bool {
  @entered.get(since) is some(entry)
    and @resumed.get(week) is some(resumption)
    and resumption > entry
}

pub fn Trips.not_over(self, today: Date) -> List<Trip> {
  @entered.keys().filter(trip => trip.through.day_number() >= today.day_number())
}

pub fn Trips.has_room_for(self, trip: Trip, today: Date) -> Bool {
  @entered.has(trip) or @not_over(today).size < max_trips
}

// The same dates again start the trip afresh. Those that are long over are forgotten.
pub fn Trips.enter(edit self, trip: Trip, today: Date) {
  claim @has_gained(trip, old self, today)
  claim if (old self).has_room_for(trip, today) and trip.through >= today {
    rules.are_within_limit(old self, self, today.day_number())
  }

  @entered.retain((other, _) => other.through.day_number() >= today.day_number() - days_kept)
  prove @not_over(today).size == (old self).not_over(today).size
  spec kept = @entered.keys()
  @entered[trip] = @resumed.values().max() else 0
  prove (old @entered).has(trip) or @entered.keys() == kept + [trip]
  prove (old @entered).has(trip)
    or @not_over(today).size <= max_trips
    or not (old self).has_room_for(trip, today)
}

// The trip is there, with none of its weeks resumed. The others are as they were, unless they ended
// over a week ago. The 7 isn't `days_kept`, so that a slip in that constant fails the proof.
pub spec fn Trips.has_gained(self, trip: Trip, old_trips: Trips, today: Date) -> Bool {
  @entered.has(trip)
    and (every week: Week { not @is_resumed(week, trip) })
    and identical(@resumed, old_trips.resumed)
    and every other: Trip {
      is_kept = other.through.day_number() >= today.day_number() - 7
      other == trip
        or @entered.get(other) == if is_kept { old_trips.entered.get(other) } else { none }
    }
}

pub fn Trips.resume(edit self, weeks: Set<Week>) {
  claim identical(@entered, old @entered)
  claim every trip, _ in @entered {
    every week: Week {
      @is_resumed(week, trip) == ((old self).is_resumed(week, trip) or weeks.has(week))
    }
  }

  latest = @entered.values().max() else return
  for week in weeks {
    invariant every other: Week {
      @resumed.get(other)
        == if weeks.has(other) and not _rest.has(other) {
          some(latest + 1)
        } else {
          (old @resumed).get(other)
        }
    }

    @resumed[week] = latest + 1
  }
}
