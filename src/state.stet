// What the server saves, and the rules that it follows. Rows are held in memory, and each change is
// synced to a log on disk before the reply is sent.
import email { Email }
import json { Json }
import time
import tzdata
import server/members
import server/private_rows { Private }
import server/saved_state
import server/store
import ./calendar { Calendar, FormerDay, Timetable, Week }
import ./roles { Role }
import ./rules
import ./run { Run }

// A form shows the message that follows each `where`.
pub type UserName = Text
  where not it.is_blank() and it.char_count() <= 100, "Enter a name of up to 100 characters."

pub type Address = Text
  where not it.is_blank() and it.char_count() <= 200, "Enter an address of up to 200 characters."

pub type Phone = Text where it.char_count() <= 40, "Keep the phone number to 40 characters."
pub type Note = Text where it.char_count() <= 300, "Keep the note to 300 characters."

pub type Reason = Text where it.char_count() <= 60, "Keep the reason to 60 characters."
pub type LowCount = Int where 1 <= it <= 12, "Choose a number from 1 to 12."

pub data Shop {
  name: UserName = "Twelve Bouquets",
  time_zone: Text = "UTC",
  timetable: Timetable = Timetable {},
  running_out_at: LowCount = 3,  // A run is about to end if it has this many left, or fewer.
}

// Every user may see all of the settings, so nothing secret goes in them.
pub Shop is Json

pub data Customer { name: UserName, email: Email? = none }

// Where the flowers go, which a customer may change for themselves.
pub data Delivery { address: Address, phone: Phone = "", notes: Note = "" }

// A refund has a negative number of bouquets.
pub data Payment { date: time.Date, bouquets: Int, note: Note }

pub data Subscription { customer: Customer, delivery: Delivery, payments: List<Payment>, run: Run }
  where run.bought == payments.sum(payment => payment.bouquets)

// Saves a payment together with the run that it leads to, since the two have to agree.
pub fn Subscription.record(edit self, payment: Payment, run: Run) {
  self = Subscription { ..self, payments: @payments + [payment], run }
}

// The owner of a subscription whose customer has no email address. Only florists can reach it.
pub const no_account = ""

pub type State {
  pub shop: Shop? = none,  // This is none until a florist has saved the settings.

  pub former_days: List<FormerDay> = [],  // Each change of delivery day adds one.

  pub closures: store.Table<Week, Reason> = store.Table(),  // Each closed week has a row.

  // By user id. Show these to others, and not email addresses.
  pub names: store.Table<Text, UserName> = store.Table(),

  // By id. Each is owned by its customer's account.
  pub subscriptions: store.Table<Text, Private<Subscription>, store.InMemory, SubscriptionIndexes> =
    store.Table(),

  // By florist: the subscriptions that their latest reopening or settings couldn't send a notice
  // to.
  pub unmailed: store.Table<Text, List<Text>> = store.Table(),
}

pub data SubscriptionIndexes { owner: store.Index<Text> }

pub SubscriptionIndexes is store.Indexes<Text, Private<Subscription>> {
  fn add_keys(edit self, _id: Text, stored: Private<Subscription>) { @owner.add(stored.owner) }
}

pub State is store.Tables

pub fn State.settings(self) -> Shop { @shop else Shop {} }

fn State.has_a_time_zone(self) -> Bool { tzdata.load(@settings().time_zone) is not none }

pub fn State.closed_weeks(self) -> Set<Week> {
  claim every week: Week { result.has(week) == (@closures.row(week) is not none) }

  Set.of(@closures.all().keys())
}

// Returns the shop's calendar as it stands at this moment.
pub fn State.calendar(self, now: Moment) -> Calendar {
  claim if @shop is some(saved) { result.timetable == saved.timetable }

  shop = @settings()
  time_zone = tzdata.load(shop.time_zone) else panic("an invariant keeps the time zone valid")
  Calendar(shop.timetable, @former_days, time_zone.to_local(now))
}

pub const database = saved_state.Database<State>.new()

// Users sign in with an email address that they've shown is theirs. Their session is in a cookie.
pub const store_options: saved_state.Options = saved_state.Options {
  members: members.Options {
    token_transport: :cookie,
    names: :confirmed_emails,
    // So that an admin who leaves can be removed by another. Any admin can then demote or disable
    // the rest, so say that in your README.
    top_role: Role.admin.rank(),
  },
}

pub State is saved_state.Stored {
  keeps_members = true
  keeps_jobs = true
  staff_role = Role.florist.rank()  // The lowest rank for an export that takes `Staff`.

  // This runs after every change, whichever mutation, job or sign-up made it. If a rule is broken,
  // nothing is saved. state.tests breaks each one on purpose.
  fn rules(before: State, after: State, edit tx: saved_state.Tx) {
    // A new table won't compile until it's listed here. Give it a rule, or write `name: _`.
    State { shop, former_days, closures, names, subscriptions, unmailed } = after
    is_florist = tx.role >= Role.florist.rank()

    only_own_name = names.all_changes(before.names, (member_id, _, _) => member_id == tx.user_id)
    tx.guard_rule("only a florist can set someone else's name", is_florist or only_own_name)

    only_own_list =
      unmailed.all_changes(before.unmailed, (id, _, _) => is_florist and id == tx.user_id)
    tx.guard_rule("only a florist can change their list of those who weren't mailed", only_own_list)

    kept_settings = tx.keeps_rule(
      "only a florist can change the shop's settings",
      is_florist or (shop == before.shop and former_days == before.former_days),
    )
    proved require kept_settings

    closed_in_time = closures.all_changes(before.closures, (week, _, _) => {
      is_florist and week >= before.calendar(tx.now).upcoming_week()
    })

    kept_closures = tx.keeps_rule(
      "only a florist can close or reopen a week, and only up to its delivery day",
      closed_in_time,
    )
    proved require kept_closures

    only_own = subscriptions.all_changes(before.subscriptions, (_, old_row, new_row) => {
      tx.user_id != no_account and old_row?.owner == tx.user_id and new_row?.owner == tx.user_id
    })

    kept_only_own = tx.keeps_rule(
      "a customer can edit only their own subscription, and can't add or remove one",
      is_florist or only_own,
    )
    proved require kept_only_own

    only_open_pauses = is_florist
      or subscriptions.all_changes(before.subscriptions, (_, old_row, new_row) => {
        rules.is_open_to_customer(old_row, new_row, before.calendar(tx.now).first_open_week())
      })

    kept_cutoff = tx.keeps_rule(
      "a customer can change only their delivery details, and pauses before their cutoff",
      only_open_pauses,
    )
    proved require kept_cutoff

    keeps_history = subscriptions.all_changes(before.subscriptions, (_, old_row, new_row) => {
      new_row is not none or not rules.has_had_a_delivery(old_row)
    })

    kept_history =
      tx.keeps_rule("a subscription that has had a delivery isn't deleted", keeps_history)
    proved require kept_history

    (today, closed) = (before.calendar(tx.now), before.closed_weeks())
    were_due = subscriptions.all_changes(before.subscriptions, (_, old_row, new_row) => {
      rules.marks_only_what_was_due(old_row, new_row, closed, today.this_week())
    })

    kept_marks =
      tx.keeps_rule("only a scheduled bouquet is marked, and not before its week", were_due)
    proved require kept_marks

    were_empty = subscriptions.all_changes(before.subscriptions, (_, old_row, new_row) => {
      rules.idles_only_empty_weeks(old_row, new_row, closed, today.first_open_week())
    })

    kept_turns = tx.keeps_rule(
      "a run only gives up a free week that had no bouquet and is past its cutoff",
      were_empty,
    )
    proved require kept_turns

    are_ahead = subscriptions.all_changes(before.subscriptions, (_, old_row, new_row) => {
      // If this change moves the delivery day, the new one is what counts.
      upcoming = after.calendar(tx.now).upcoming_week()
      rules.adds_no_past_date(old_row, new_row, closed, upcoming)
    })

    kept_past = tx.keeps_rule("no bouquet lands on a day that has passed", are_ahead)
    proved require kept_past

    // New settings date every run afresh, so this looks at those that haven't changed too.
    has_new_calendar = shop != before.shop and after.has_a_time_zone()
    none_cross =
      not has_new_calendar or rules.has_the_same_past(before, closed, today, after.calendar(tx.now))

    kept_days = tx.keeps_rule("new settings move no bouquet into or out of the past", none_cross)
    proved require kept_days

    has_new_day = has_new_calendar
      and after.settings().timetable.delivery_day != before.settings().timetable.delivery_day
    are_home =
      not has_new_day or rules.avoids_all_trips(after, after.closed_weeks(), after.calendar(tx.now))

    kept_trips = tx.keeps_rule("a new delivery day puts no bouquet inside a trip", are_home)
    proved require kept_trips
  }

  fn invariants(before: State, after: State, edit checks: saved_state.Checks) {
    has_zone = after.shop == before.shop or after.has_a_time_zone()
    checks.guard_rule("the shop's time zone exists", has_zone)
  }
}
