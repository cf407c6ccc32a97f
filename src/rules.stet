// The tests that `State.rules` applies to each subscription that changes.
import server/private_rows { Private }
import ./calendar { Week }
import ./state { Subscription }

// A row is none before it's added, and after it's removed.
type Row = Private<Subscription>?

fn inside(row: Row) -> Subscription? {
  stored = try row
  stored.read(private_rows.read_as(stored.owner))
}

pub fn is_open_to_customer(old_row: Row, new_row: Row, first_open: Week) -> Bool {
  was = inside(old_row) else return false
  now = inside(new_row) else return false
  now.customer == was.customer
    and now.payments == was.payments
    and was.run.differs_only_in_pauses(now.run, first_open)
}

pub fn delivers_only_what_was_due(
  old_row: Row,
  new_row: Row,
  closed: Set<Week>,
  this_week: Week,
) -> Bool {
  now = inside(new_row) else return true
  was = inside(old_row) else return now.run.delivered.size == 0
  now.run.delivered.all((week, _) => {
    was.run.delivered.has(week) or (week <= this_week and was.run.schedule(closed).has(week))
  })
}

pub fn has_had_a_delivery(row: Row) -> Bool {
  inside(row) is some(it) and it.run.delivered.size > 0
}
