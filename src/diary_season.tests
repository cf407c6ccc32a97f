// Drawn seasons with several subscriptions, in which the time zone and the timetable keep changing.
// The server has to accept just the steps that the diary does, and then show just what it has.
import calls { Edit, Seen }
import random { Rng }
import time { Date }
import zone
import server/scenarios { Checkpoint, TestClient, checkpoint, wait }
import ./account { joined, signed_in }
import ./amendments
import ./board
import ./calendar { Timetable, Weekday, week, weeks }
import ./closures
import ./deliveries { Mark }
import ./diary { Card, Diary, Place, all_weeks, date_of }
import ./main { play }
import ./notices { mails_to }
import ./pauses
import ./roster { Standing }
import ./run { Rhythm, Trip }
import ./sales { sell }
import ./shop
import ./state { Round, Shop }
import ./subscriptions { Details }
import ./timeline { Slot, Status }

with scenarios

// Whose each subscription is.
const owners: [Str] = ["ann", "ann", "bo"]

type Kind =
  | pause
  | resume
  | go_away
  | stay_home
  | close
  | reopen
  | deliver
  | miss
  | undo_delivery
  | undo_miss
  | renew
  | refund
  | reschedule

// Deliveries come up more often, so that runs end and are taken up again.
const kinds: List<Kind> = Kind.all + [Kind.deliver, :deliver, :deliver]

fn pick<T: Copy>(edit rng: Rng, choices: [T]) -> T { copy choices[rng.below(choices.size)] }

fn draw_timetable(edit rng: Rng) -> Timetable {
  Timetable {
    delivery_day: pick(edit rng, Weekday.all),
    cutoff_day: pick(edit rng, Weekday.all),
    cutoff_hour: rng.below(24),
  }
}

// Many steps are taken in the minute before or after a cutoff or a midnight.
fn draw_delay(edit rng: Rng, diary: Diary) -> Duration {
  (near, now) = (pick(edit rng, [-1, 0]), diary.minute())
  minutes = match rng.below(6) {
    0 => diary.cutoff_minute(first_open(diary)) + near - now
    1 => (diary.today() + 1) * 24 * 60 + near - now
    2 => rng.below(9 * 24 * 60)
    else => 0
  }

  max(minutes, 1) * 1m
}

// `at` is the subscription, and `batch` has all those that a mark is for. `count` is a number of
// weeks or of bouquets, and `days` has a trip's first and last.
data Step {
  kind: Kind,
  at: Int,
  batch: List<Int>,
  week: Int,
  count: Int,
  days: (Int, Int),
  rhythm: Rhythm,
  actor: Text,
  confirms: Bool,  // Whether the florist says yes, if Undo asks.
}

fn Step.draw(edit rng: Rng, diary: Diary) -> Step {
  (kind, at) = (pick(edit rng, kinds), rng.below(owners.size))
  card = diary.cards[at]
  fitting = match kind {
    :pause | :close => card.due.filter(it => it >= diary.today() / 7)
    :deliver | :miss => card.due
    :resume => card.paused.keys().sorted().reversed()
    :reopen => diary.closed.keys().sorted().reversed()
    :undo_delivery => card.delivered.keys().reversed()
    :undo_miss => card.missed.keys().reversed()
    else => []
  }

  leaving = diary.today() + rng.below(10) - 1
  Step {
    kind,
    at,
    batch: if rng.below(4) == 0 { [at, rng.below(owners.size)] } else { [at] },
    week: if fitting.is_empty() or rng.below(4) == 0 {
      diary.today() / 7 + rng.below(4) - 1
    } else {
      fitting[rng.below(min(fitting.size, 2))]
    },
    count: 1 + rng.below(2),
    days: if card.absences.last() is some(latest) and (kind is :stay_home or rng.below(8) == 0) {
      (latest.first_day, latest.last_day)
    } else {
      (leaving, leaving + rng.below(pick(edit rng, [4, 40])))
    },
    rhythm: pick(edit rng, Rhythm.all),
    actor: if kind is :pause | :resume | :go_away | :stay_home {
      pick(edit rng, [owners[at], owners[at], "bo", "admin"])
    } else {
      "admin"
    },
    confirms: rng.below(3) > 0,
  }
}

// The day on which the bouquet would be owed if its mark were taken back, unless that's in its own
// week.
fn Step.owed_instead(self, diary: Diary) -> Date? {
  var undone = copy diary
  was = diary.cards[@at]
  if was.missed.has(@week) {
    if not undone.undo_miss(@at, @week) or undone.cards[@at].due.has(@week) { return none }
    return was.due.last().map(it => diary.date_of_week(it))
  }

  _ = undone.undo_delivery(@at, @week)
  added = undone.cards[@at].due.first_where(it => it != @week and not was.due.has(it))
  added.map(it => diary.date_of_week(it))
}

fn Step.write(self, edit diary: Diary) -> Bool {
  (span, is_florist) = (List.filled_by(@count, i => @week + i), @actor == "admin")
  if not is_florist and @actor != owners[@at] { return false }
  match @kind {
    :pause => diary.pause(@at, span, is_florist)
    :resume => diary.resume(@at, span, is_florist)
    :go_away => diary.go_away(@at, @days.0, @days.1, is_florist)
    :stay_home => diary.stay_home(@at, @days.0, @days.1, is_florist)
    :close => diary.close(span)
    :reopen => diary.reopen(span)
    :deliver => @batch.all(at => diary.deliver(at, @week))
    :miss => @batch.all(at => diary.miss(at, @week))
    // One click is only enough if the same week can then be marked again.
    :undo_delivery =>
      (@confirms or @owed_instead(diary) is none) and diary.undo_delivery(@at, @week)
    :undo_miss => (@confirms or @owed_instead(diary) is none) and diary.undo_miss(@at, @week)
    :renew => diary.renew(@at, @count)
    :refund => diary.refund(@at, @count)
    :reschedule => diary.reschedule(@at, weeks_apart(@rhythm), @week)
  }
}

fn Step.send(self, actor: TestClient, all: [Details], diary: Diary) {
  (shown, span) = (all[@at], weeks(@week, @week + @count - 1))
  batch = @batch.map(at => copy all[at].id)
  trip = Trip { from: date_of(@days.0), through: date_of(@days.1) }
  match @kind {
    :pause => actor.send(Server.pauses.pause(shown.id, span))
    :resume => actor.send(Server.pauses.resume(shown.id, span))
    :go_away => _ = actor.send(Server.pauses.add_trip(shown.id, trip))
    :stay_home => actor.send(Server.pauses.cancel_trip(shown.id, trip))
    :close => actor.send(Server.closures.close(span, ""))
    :reopen => actor.send(Server.closures.reopen(span))
    :deliver => actor.send(Server.deliveries.mark(batch, week(@week), 0, :delivered))
    :miss => actor.send(Server.deliveries.mark(batch, week(@week), 0, :missed))
    :undo_delivery | :undo_miss => {
      asked = actor.send(Server.deliveries.plan_undo(shown.id, week(@week)))
      expect asked == @owed_instead(diary)
      agreed = if @confirms { asked } else { none }
      mark: Mark = if @kind is :undo_miss { :missed } else { :delivered }
      actor.send(Server.deliveries.unmark(shown.id, week(@week), mark, agreed: agreed))
    }
    :renew => actor.send(Server.sales.renew(Seen.of(shown.balance), @count, ""))
    :refund => actor.send(Server.sales.refund(Seen.of(shown.balance), @count, ""))
    :reschedule =>
      actor.send(Server.amendments.reschedule(Seen.of(shown.timing), @rhythm, week(@week)))
  }
}

fn weeks_apart(rhythm: Rhythm) -> Int {
  if rhythm is :weekly { 1 } else { 2 }
}

// ## What the screens should show

fn first_open(diary: Diary) -> Int { all_weeks.count(it => diary.is_locked(it)) }

fn upcoming(diary: Diary) -> Int { all_weeks.count(it => diary.has_passed(it)) }

fn status_in(diary: Diary, card: Card, number: Int) -> Status? {
  bouquets = card.due + card.delivered.keys()
  if card.delivered.has(number) { return :delivered }
  if card.due.has(number) {
    return if diary.has_passed(number) { :unmarked } else { :scheduled }
  }

  if card.missed.has(number) and not bouquets.is_empty() { return :missed }
  if not (card.has_turn(number) and bouquets.any(it => it > number)) { return none }
  if diary.closed.has(number) { :closed } else if card.paused.has(number) { :paused } else { none }
}

fn slots_of(diary: Diary, card: Card) -> List<Slot> {
  var slots = List<Slot>(), count = 0
  for number in all_weeks {
    status = status_in(diary, card, number) else continue
    has_bouquet = status is :delivered | :unmarked | :scheduled
    if has_bouquet { count += 1 }
    slots.push(Slot {
      week: week(number),
      date: card.delivered.get(number) else card.missed.get(number) else diary.date_of_week(number),
      status,
      number: if has_bouquet { count } else { none },
      is_past: diary.has_passed(number),
    })
  }

  slots
}

fn expect_customer_sees(shown: Details, diary: Diary, card: Card) {
  (slots, next) = (slots_of(diary, card), card.due.first_where(it => not diary.has_passed(it)))
  expect shown.slots == slots
  expect (shown.balance.bought, shown.balance.delivered) == (card.bought, card.delivered.size)
  expect shown.payments.sum(it => it.bouquets) == card.delivered.size + card.due.size
  expect shown.next == next.map(it => date_of(diary.delivery_day(it)))
  expect shown.ends == slots.last_where(it => it.number == card.bought)?.date
  expect shown.timing.next_week == card.due.first().map(week)
  trips = card.absences.map(it => (it.first_day, it.last_day)).filter(it => it.1 >= diary.today())
  expect shown.trips
    == trips.sorted().map(it => Trip { from: date_of(it.0), through: date_of(it.1) })
  expect shown.may_move_from == week(first_open(diary))
  cutoff =
    shown.next_cutoff.map(it => (it.date.at(it.time) - date_of(0).start_of_day()).ms() / 60_000)
  expect cutoff
    == if next is some(it) and not diary.is_locked(it) { diary.cutoff_minute(it) } else { none }
}

fn standing_of(diary: Diary, card: Card) -> Standing {
  ahead = card.due.filter(it => not diary.has_passed(it))
  if card.due.is_empty() { return :ended }
  if ahead.size <= 3 { return :running_out }
  skipped = all_weeks[upcoming(diary)..ahead[0]]
  if skipped.any(it => status_in(diary, card, it) == some(:paused)) { :paused } else { :active }
}

fn expect_florist_sees(florist: TestClient, diary: Diary) {
  (outlook, next) = (florist.send(Server.board.outlook()), upcoming(diary))
  to_mark = all_weeks[..next].filter(it => diary.cards.any(card => card.due.has(it)))
  expect outlook.unmarked == to_mark.map(it => count_in(diary, it).rounds[0])
  expect outlook.coming == List.filled_by(52, ahead => count_in(diary, next + ahead))
  shown = florist.send(Server.board.week_of(none))
  slots = diary.cards.flat_map(card => slots_of(diary, card).filter(it => it.week == week(next)))
  expect shown.rounds[0].stops.map(it => it.slot)
    == slots.filter(it => it.status is not :paused | :closed)
  expect shown.paused.map(it => it.slot) == slots.filter(it => it.status is :paused)
  if next > 0 {
    expect florist.send(Server.board.week_of(date_of(7 * (next - 1)))).date
      == diary.date_of_week(next - 1)
  }

  expect florist.send(Server.roster.all()).map(it => it.standing)
    == diary.cards.map(card => standing_of(diary, card))
}

fn count_in(diary: Diary, number: Int) -> board.WeekCount {
  only = board.RoundCount {
    week: week(number),
    round: 0,
    date: diary.date_of_week(number),
    count: diary.cards.count(card => card.due.has(number) or card.delivered.has(number)),
    delivered: diary.cards.count(card => card.delivered.has(number)),
    is_closed: diary.closed.has(number),
    is_past: diary.has_passed(number),
  }

  board.WeekCount {
    week: only.week,
    date: only.date,
    count: only.count,
    is_closed: only.is_closed,
    rounds: [only],
  }
}

// ## What the mail should say

fn bouquet_days(diary: Diary, at: Int) -> List<Date> {
  slots_of(diary, diary.cards[at]).filter(it => it.number is not none).map(it => it.date)
}

fn in_words(date: Date) -> Text { zone.format("%A, %B %-d, %Y", date.start_of_day()) }

// Returns none unless the subscription has a bouquet on a day when it had none.
fn news_of(before: Diary, diary: Diary, at: Int) -> Text? {
  (had, has) = (bouquet_days(before, at), bouquet_days(diary, at))
  day = try has.first_where(it => not had.has(it))
  number = time.days_between(date_of(0), day) / 7
  cutoff = date_of(0).start_of_day() + diary.cutoff_minute(number) * 1m
  advice: Text = if diary.is_locked(number) {
    "Its cutoff has passed, so contact the shop"
  } else {
    "You can pause it until {zone.format("%A, %B %-d, %Y at %-I %p", cutoff)}"
  }

  "on {in_words(day)}, and your run ends on {in_words(try has.last())}. {advice}"
}

fn expect_notices(since: Checkpoint, before: Diary, diary: Diary) {
  for name in ["ann", "bo"] {
    theirs = List.filled_by(owners.size, at => at).filter(at => owners[at] == name)
    (news, mails) = (theirs.filter_map(at => news_of(before, diary, at)), mails_to(name, since))
    expect mails.size == min(news.size, 1)
    for mail in mails {
      expect mail.lines().count(line => line.starts_with("A bouquet")) == news.size
      for item in news { expect mail.contains(item) }
    }
  }
}

// ## The season

fn save_settings(florist: TestClient, diary: Diary) {
  wanted = Shop { time_zone: diary.place.zone, rounds: [Round { timetable: diary.timetable }] }
  _ = florist.send(Server.shop.update(Edit.of(florist.send(Server.shop.settings()), wanted)))
}

fn try_new_settings(edit rng: Rng, florist: TestClient, edit diary: Diary) {
  var written = copy diary
  if written.change_settings(pick(edit rng, Place.all), draw_timetable(edit rng)) {
    save_settings(florist, written)
    diary = written
  } else {
    expect save_settings(florist, written) fails e and e.kind is :invalid
  }
}

fn open_shop(edit rng: Rng) -> Diary {
  _ = (joined("ann"), joined("bo"))
  var diary = Diary {
    now: Clock.now(),
    place: pick(edit rng, Place.all),
    timetable: draw_timetable(edit rng),
  }

  save_settings(signed_in("admin"), diary)
  for owner in owners {
    (bouquets, rhythm) = (1 + rng.below(5), pick(edit rng, Rhythm.all))
    first = upcoming(diary) + rng.below(2)
    _ = sell(owner, bouquets, rhythm, first)
    is_sold = diary.sell(bouquets, weeks_apart(rhythm), first)
    expect is_sold
  }

  diary
}

fn sign_all_in() -> Map<Text, TestClient> {
  Map.of(["ann", "bo", "admin"], name => (Text(name), signed_in(name)))
}

fn seen_by_customers(people: Map<Text, TestClient>) -> List<Details> {
  people["ann"].send(Server.subscriptions.mine()) + people["bo"].send(Server.subscriptions.mine())
}

fn take_step(step: Step, people: Map<Text, TestClient>, shown: [Details], edit diary: Diary) {
  var written = copy diary
  is_allowed = step.write(edit written)
  if is_allowed {
    step.send(people[step.actor], shown, diary)
    diary = written
  } else {
    may_see = step.actor == "admin" or step.actor == owners[step.at]
    expect step.send(people[step.actor], shown, diary) fails e
      and e.kind == if may_see { :invalid } else { :not_found }
  }
}

test "through a whole season, the server agrees with a paper diary" {
  set_time_limit(5m)
  seed = each(1..=30)
  play(() => {
    var rng = random.new(seed)
    var diary = open_shop(edit rng), people = sign_all_in(), signed_in_at = diary.now
    var shown = seen_by_customers(people)
    for _ in 0..120 {
      diary.now += draw_delay(edit rng, diary)
      wait(diary.now - Clock.now(), jumps: 1)

      // A session lasts for 30 days.
      if diary.now - signed_in_at > 28 * 24h { (people, signed_in_at) = (sign_all_in(), diary.now) }

      (before, since) = (copy diary, checkpoint())
      if rng.below(6) == 0 {
        try_new_settings(edit rng, people["admin"], edit diary)
        expect_notices(since, before, diary)
      } else {
        step = Step.draw(edit rng, diary)
        take_step(step, people, shown, edit diary)
        if step.kind is :reopen {
          expect_notices(since, before, diary)
        } else {
          expect mails_to("ann", since).is_empty() and mails_to("bo", since).is_empty()
        }
      }

      shown = seen_by_customers(people)
      expect shown.size == diary.cards.size
      for at, card in diary.cards { expect_customer_sees(shown[at], diary, card) }

      expect_florist_sees(people["admin"], diary)
    }
  })
}
