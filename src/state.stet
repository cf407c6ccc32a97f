// What the server saves. Rows are held in memory, and each change is synced to a log on disk before
// the reply is sent.
part rule_list

import email { Email }
import json { Json }
import time
import tzdata
import server/members
import server/private_rows { Private }
import server/saved_state
import server/store
import ./calendar { Almanac, Calendar, FormerDay, Timetable, Week }
import ./roles { Role }
import ./rota { Rota, RoundId }
import ./rules
import ./run { Run }

// A form shows the message that follows each `where`.
pub type UserName = Text
  where not it.is_blank() and it.char_count() <= 100, "Enter a name of up to 100 characters."

pub type Address = Text
  where not it.is_blank() and it.char_count() <= 200, "Enter an address of up to 200 characters."

pub type Phone = Text where it.char_count() <= 40, "Keep the phone number to 40 characters."
pub type Note = Text where it.char_count() <= 300, "Keep the note to 300 characters."

pub type Reason = Text where it.char_count() <= 60, "Keep the reason to 60 characters."
pub type LowCount = Int where 1 <= it <= 12, "Choose a number from 1 to 12."

// Customers can only switch to a round that's offered.
pub data Round { timetable: Timetable = Timetable {}, is_offered: Bool = true }

pub type Rounds = List<Round> where 1 <= it.size <= 7, "A shop has one to seven rounds."

pub data Shop {
  name: UserName = "Twelve Bouquets",
  time_zone: Text = "UTC",
  rounds: Rounds = [Round {}],
  running_out_at: LowCount = 3,  // A run is about to end if it has this many left, or fewer.
}

pub fn Shop.has_a_day_for_each_round(self) -> Bool {
  claim result == every j in 0..@rounds.size {
    every i in 0..j {
      @rounds[i].timetable.delivery_day != @rounds[j].timetable.delivery_day
    }
  }

  for j, round in @rounds {
    if @rounds[..j].any(it => it.timetable.delivery_day == round.timetable.delivery_day) {
      return false
    }
  }

  true
}

// Every user may see all of the settings, so nothing secret goes in them.
pub Shop is Json

pub Shop is store.Row {
  version = 2

  fn upgrade(take old: ShopV1) -> Shop {
    Shop {
      name: old.name,
      time_zone: old.time_zone,
      rounds: [Round { timetable: old.timetable }],
      running_out_at: old.running_out_at,
    }
  }
}

// The settings as they were saved before there were rounds.
data ShopV1 {
  name: UserName = "Twelve Bouquets",
  time_zone: Text = "UTC",
  timetable: Timetable = Timetable {},
  running_out_at: LowCount = 3,
}

pub ShopV1 is store.Row

// Each change of a round's delivery day adds one to its list.
pub data FormerDays { by_round: List<List<FormerDay>> }

pub FormerDays is store.Row {
  version = 2

  fn upgrade(take old: List<FormerDay>) -> FormerDays { FormerDays { by_round: [old] } }
}

// The rounds that are closed in a week. A closure for every round has all seven ids, and so covers
// those that are added later.
pub data ClosedRounds { reasons: Map<RoundId, Reason> = Map() }

pub ClosedRounds is store.Row {
  version = 2

  fn upgrade(take old: Reason) -> ClosedRounds {
    ClosedRounds { reasons: Map.of(rota.every_round, round => (round, copy old)) }
  }
}

// A copy of the table of closures, to lay out many runs by.
pub data Closures { by_week: Map<Week, ClosedRounds> }

pub fn Closures.reason(self, week: Week, round: RoundId) -> read Reason? {
  (try @by_week.get(week)).reasons.get(round)
}

pub fn Closures.has(self, week: Week, round: RoundId) -> Bool { @reason(week, round) is not none }

// Returns the weeks in which a run's round is closed.
pub fn Closures.weeks(self, rota: Rota) -> Set<Week> {
  claim every week: Week { result.has(week) == @has(week, rota.round_in(week)) }
  claim never panics

  var weeks = Set<Week>()
  all = @by_week.keys()
  for done, week in all {
    invariant weeks.size <= done
    invariant every other: Week {
      weeks.has(other) == (all[..done].has(other) and @has(other, rota.round_in(other)))
    }

    if @has(week, rota.round_in(week)) { weeks.add(week) }
  }

  weeks
}

pub data Customer { name: UserName, email: Email? = none }

// Where the flowers go, which a customer may change for themselves.
pub data Delivery { address: Address, phone: Phone = "", notes: Note = "" }

// A refund has a negative number of bouquets.
pub data Payment { date: time.Date, bouquets: Int, note: Note }

pub data Subscription { customer: Customer, delivery: Delivery, payments: List<Payment>, run: Run }
  where run.bought == payments.sum(payment => payment.bouquets)

// Saves a payment together with the run that it leads to, since the two have to agree.
pub fn Subscription.record(edit self, payment: Payment, run: Run) {
  self = Subscription { ..self, payments: @payments + [payment], run }
}

// The owner of a subscription whose customer has no email address. Only florists can reach it.
pub const no_account = ""

pub type State {
  pub shop: Shop? = none,  // This is none until a florist has saved the settings.

  pub former_days: FormerDays = FormerDays { by_round: [[]] },

  pub closures: store.Table<Week, ClosedRounds> = store.Table(),

  // By user id. Show these to others, and not email addresses.
  pub names: store.Table<Text, UserName> = store.Table(),

  // By id. Each is owned by its customer's account.
  pub subscriptions: store.Table<Text, Private<Subscription>, store.InMemory, SubscriptionIndexes> =
    store.Table(),

  // By florist: the subscriptions that their latest reopening, settings, switch or change of day
  // couldn't send a notice to.
  pub unmailed: store.Table<Text, List<Text>> = store.Table(),

  // By user id: when “Forgot your password?” last invited a customer afresh.
  pub reinvited: store.Table<Text, Moment> = store.Table(),
}

pub data SubscriptionIndexes { owner: store.Index<Text> }

pub SubscriptionIndexes is store.Indexes<Text, Private<Subscription>> {
  fn add_keys(edit self, _id: Text, stored: Private<Subscription>) { @owner.add(stored.owner) }
}

pub State is store.Tables

pub fn State.settings(self) -> Shop { @shop else Shop {} }

pub fn State.has_a_time_zone(self) -> Bool { tzdata.load(@settings().time_zone) is not none }

pub fn State.all_closures(self) -> Closures {
  claim every week: Week { identical(result.by_week.get(week), @closures.row(week)) }

  Closures { by_week: @closures.all().to_map() }
}

pub fn State.closed_weeks(self, rota: Rota) -> Set<Week> { @all_closures().weeks(rota) }

// Returns the shop's rounds as they stand at this moment.
pub fn State.almanac(self, now: Moment) -> Almanac {
  claim if @shop is some(saved) { result.timetables == saved.rounds.map(it => it.timetable) }

  shop = @settings()
  time_zone = tzdata.load(shop.time_zone) else panic("an invariant keeps the time zone valid")
  local = time_zone.to_local(now)
  Almanac {
    timetables: shop.rounds.map(it => it.timetable),
    former_days: @former_days.by_round,
    day: local.date.day_number(),
    hour: local.time.hour,
  }
}

pub fn State.calendar(self, now: Moment, rota: Rota) -> Calendar { @almanac(now).calendar(rota) }

pub const database = saved_state.Database<State>.new()

// Users sign in with an email address that they've shown is theirs. Their session is in a cookie.
pub const store_options: saved_state.Options = saved_state.Options {
  members: members.Options {
    token_transport: :cookie,
    names: :confirmed_emails,
    // So that an admin who leaves can be removed by another. Any admin can then demote or disable
    // the rest.
    top_role: Role.admin.rank(),
  },
}
