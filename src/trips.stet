// A run's trips, and which weeks have been resumed since each was entered.
import server/store
import ./calendar { Week }
import ./run { Trip }

// The numbers only say which came later. A resumption is noted once, and not with each trip, so
// that many trips and many weeks don't multiply.
pub data Trips { entered: Map<Trip, Int> = Map(), resumed: Map<Week, Int> = Map() }

pub Trips is store.Row {
  version = 2

  // Each trip used to have all the weeks resumed since it was entered, so a later one had fewer.
  fn upgrade(take old: Map<Trip, Set<Week>>) -> Trips {
    var trips = Trips {}
    for trip, weeks in old {
      number = -weeks.size
      trips.entered[trip] = number
      for week in weeks {
        trips.resumed[week] = max(number + 1, trips.resumed.get(week) else number)
      }
    }

    trips
  }
}

pub fn Trips.is_resumed(self, week: Week, since: Trip) -> Bool {
  @entered.get(since) is some(entry)
    and @resumed.get(week) is some(resumption)
    and resumption > entry
}

// The same dates again start the trip afresh.
pub fn Trips.enter(edit self, trip: Trip) {
  claim @has_gained(trip, old self)

  @entered[trip] = @resumed.values().max() else 0
}

// The trip is there, with none of its weeks resumed, and the others are as they were.
pub spec fn Trips.has_gained(self, trip: Trip, was: Trips) -> Bool {
  @entered.has(trip)
    and (every week: Week { not @is_resumed(week, trip) })
    and @differs_only_at(trip, was)
}

pub spec fn Trips.differs_only_at(self, trip: Trip, was: Trips) -> Bool {
  identical(@resumed, was.resumed) and every other: Trip {
    other == trip or @entered.get(other) == was.entered.get(other)
  }
}

pub fn Trips.resume(edit self, weeks: Set<Week>) {
  claim identical(@entered, old @entered)
  claim every trip, _ in @entered {
    every week: Week {
      @is_resumed(week, trip) == ((old self).is_resumed(week, trip) or weeks.has(week))
    }
  }

  latest = @entered.values().max() else return
  for week in weeks {
    invariant every other: Week {
      @resumed.get(other)
        == if weeks.has(other) and not _rest.has(other) {
          some(latest + 1)
        } else {
          (old @resumed).get(other)
        }
    }

    @resumed[week] = latest + 1
  }
}
