// The harm that the cutoff is there to prevent. `State.rules` limits which pauses a customer can
// change, and this shows that the limit is enough. None of this file runs.
import ./calendar { Week }
import ./run { Run }

// Once a week's cutoff has passed, no pause or resumption of later weeks adds a bouquet to it or
// takes one away. So the florist can buy flowers for that count.
pub proof fn locked_weeks_keep_their_bouquets(
  before: Run,
  after: Run,
  closed: Set<Week>,
  first_open: Week,
  was: [Week],
  now: [Week],
) {
  require before.differs_only_in_pauses(after, first_open)
  require before.is_schedule(closed, was) and after.is_schedule(closed, now)
  claim every week: Week {
    if week < first_open { was.has(week) == now.has(week) }
  }

  schedules_begin_alike(before, after, closed, first_open, was, now, was.size)
}

// Bouquet by bouquet, the two schedules agree until both have reached the open weeks.
proof fn schedules_begin_alike(
  before: Run,
  after: Run,
  closed: Set<Week>,
  first_open: Week,
  was: [Week],
  now: [Week],
  count: Int,
) {
  require before.differs_only_in_pauses(after, first_open) and 0 <= count <= was.size
  require before.is_schedule(closed, was) and after.is_schedule(closed, now)
  claim was.size == now.size
  claim every i in 0..count {
    was[i] == now[i] or (was[i] >= first_open and now[i] >= first_open)
  }

  if count == 0 { return }
  last = count - 1
  schedules_begin_alike(before, after, closed, first_open, was, now, last)
  prove was.size == now.size
  prove if was[last] < first_open { after.can_take(closed, was[last]) }
  prove if now[last] < first_open { before.can_take(closed, now[last]) }
  prove if was[last] < first_open and was[last] < now[last] { now.has(was[last]) }
  prove if now[last] < first_open and now[last] < was[last] { was.has(now[last]) }
}
