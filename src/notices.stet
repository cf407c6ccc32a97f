// Finds whom to tell when the shop puts a bouquet on a day that had none. ./notice_mail sends it.
import json { Json }
import time { Date }
import server/backend { Staff, Tx, User }
import server/jobs
import ./access
import ./calendar { Almanac }
import ./mail_settings
import ./run { Run }
import ./state { Closures, State }

// One subscription's new days.
pub data News { id: Text, days: List<Date> }
pub News is Json

// What one change did to one account's subscriptions.
pub data Notice { owner: Text, news: List<News> }
pub Notice is Json { is_saved = true }

pub data Notices {}

pub Notices is jobs.Queue {
  name = "notices"
  Value = Notice
}

// Call this at the end of a change, with the subscriptions that it may have touched and the State
// as it began.
pub fn announce(florist: User, ids: [Text], before: State, edit db: State, edit tx: Tx) {
  claim identical(db, State { ..old db, unmailed: db.unmailed })

  (old_almanac, old_closures) = (before.almanac(tx.now), before.all_closures())
  (almanac, closures) = (db.almanac(tx.now), db.all_closures())
  var by_owner = Map<Text, List<News>>(), left_out = List<Text>()
  for id in ids {
    (old_opened, opened) =
      (access.subscription(before, florist, id), access.subscription(db, florist, id))
    old_days = Set.of(days_due(old_opened.subscription.run, old_closures, old_almanac))
    days = days_due(opened.subscription.run, closures, almanac).filter(day => not old_days.has(day))
    if days.is_empty() { continue }
    if opened.subscription.customer.email is not none and mail_settings.is_set_up() {
      by_owner.get_or_insert(opened.owner, []).push(News { id: opened.id, days })
    } else {
      left_out.push(opened.id)
    }
  }

  for owner, news in by_owner { Notices {}.add(edit tx, owner, Notice { owner, news }) }
  db.unmailed.put(tx.user_id, left_out)
}

fn days_due(run: Run, closures: Closures, almanac: Almanac) -> List<Date> {
  calendar = almanac.calendar(run.rota)
  run.schedule(closures.weeks(run.rota)).map(week => calendar.delivery_date(week))
}

// The names of those who couldn't be mailed about this florist's latest reopening, settings,
// switch or change of day. The change can't return them itself, since a form that edits the
// settings has to get those back.
export query unmailed(staff: Staff, db: State) -> List<Text> {
  ids = (db.unmailed.get(staff.id) else []).filter(id => db.subscriptions.has(id))
  ids.map(id => access.subscription(db, User.of_staff(staff), id).subscription.customer.name)
}
