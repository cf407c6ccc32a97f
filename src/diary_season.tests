// Drawn seasons with several subscriptions, in which the time zone and the rounds keep changing.
// The server has to accept just the steps that the diary does, and then show just what it has.
import calls { Seen }
import random { Rng }
import time { Date }
import zone { LocalTime }
import server/scenarios { Checkpoint, TestClient, checkpoint, wait }
import ./amendments
import ./board
import ./calendar { Timetable, Weekday }
import ./closures
import ./day_changes { DayChoice }
import ./deliveries { Mark }
import ./diary { Diary, Place, all_weeks }
import ./helpers {
  date_of, joined, mails_to, saving_settings, sell, signed_in, switch_to, week, weeks,
}
import ./main { play }
import ./pauses
import ./roster { Standing }
import ./rota { RoundId }
import ./run { Rhythm }
import ./sales
import ./state { Round, Shop }
import ./subscriptions { Details }
import ./timeline { Slot, Status }
import ./trips { Trip }

with scenarios

// Whose each subscription is.
const owners: [Str] = ["ann", "ann", "bo"]
const all_cards: [Int] = [0, 1, 2]

type Kind =
  | pause
  | resume
  | go_away
  | stay_home
  | close
  | reopen
  | deliver
  | miss
  | undo_delivery
  | undo_miss
  | renew
  | refund
  | reschedule
  | switch_round
  | change_day

// Deliveries come up more often, so that runs end and are taken up again, and so do changes of
// round.
const kinds: List<Kind> = Kind.all
  + [Kind.deliver, :deliver, :deliver, :switch_round, :change_day, :change_day, :change_day]

fn pick<T: Copy>(edit rng: Rng, choices: [T]) -> T { copy choices[rng.below(choices.size)] }

fn draw_timetable(edit rng: Rng) -> Timetable {
  Timetable {
    delivery_day: pick(edit rng, Weekday.all),
    cutoff_day: pick(edit rng, Weekday.all),
    cutoff_hour: rng.below(24),
  }
}

// Many steps are taken in the minute before or after a cutoff or a midnight.
fn draw_delay(edit rng: Rng, diary: Diary) -> Duration {
  (near, minute) = (pick(edit rng, [-1, 0]), diary.minute())
  at = rng.below(owners.size)
  minutes = match rng.below(6) {
    0 => diary.cutoff_minute(at, first_open(diary, at)) + near - minute
    1 => (diary.today() + 1) * 24 * 60 + near - minute
    2 => rng.below(9 * 24 * 60)
    else => 0
  }

  max(minutes, 1) * 1m
}

// `at` is the subscription, and `batch` has all those that a mark is for. `count` is a number of
// weeks or of bouquets, and `days` has a trip's first and last. `round` is a switch's, a changed
// day's or a mark's, and `rounds` has a closure's.
data Step {
  kind: Kind,
  at: Int,
  batch: List<Int>,
  week: Int,
  count: Int,
  days: (Int, Int),
  rhythm: Rhythm,
  round: Int,
  rounds: List<Int>?,
  actor: Text,
  confirms: Bool,  // Whether the florist says yes, if Undo asks.
}

fn Step.draw(edit rng: Rng, diary: Diary) -> Step {
  (kind, at) = (pick(edit rng, kinds), rng.below(owners.size))
  card = diary.cards[at]
  fitting = match kind {
    :pause | :close | :change_day => card.due.filter(it => it >= diary.today() / 7)
    :deliver | :miss => card.due
    :resume => card.paused.keys().sorted().reversed()
    :reopen => Set.of(diary.closures.map(it => it.1)).keys().sorted().reversed()
    :undo_delivery => card.delivered.keys().reversed()
    :undo_miss => card.missed.keys().reversed()
    else => []
  }

  leaving = diary.today() + rng.below(10) - 1
  number = if fitting.is_empty() or rng.below(4) == 0 {
    diary.today() / 7 + rng.below(4) - 1
  } else {
    fitting[rng.below(min(fitting.size, 2))]
  }

  Step {
    kind,
    at,
    batch: if rng.below(4) == 0 { [at, rng.below(owners.size)] } else { [at] },
    week: number,
    count: 1 + rng.below(2),
    days: if card.absences.last() is some(latest) and (kind is :stay_home or rng.below(8) == 0) {
      (latest.first_day, latest.last_day)
    } else {
      (leaving, leaving + rng.below(pick(edit rng, [4, 40])))
    },
    rhythm: pick(edit rng, Rhythm.all),
    round: if kind is :switch_round | :change_day {
      pick(edit rng, diary.rounds())
    } else {
      diary.round_of(at, number)
    },
    rounds: if rng.below(2) == 0 { none } else { diary.rounds().filter(_ => rng.below(3) > 0) },
    actor: if kind is :pause | :resume | :go_away | :stay_home | :switch_round | :change_day {
      pick(edit rng, [owners[at], owners[at], "bo", "admin"])
    } else {
      "admin"
    },
    confirms: rng.below(3) > 0,
  }
}

// The day on which the bouquet would be owed if its mark were taken back, unless that's in its own
// week.
fn Step.owed_instead(self, diary: Diary) -> Date? {
  var undone = copy diary
  was = diary.cards[@at]
  if was.missed.has(@week) {
    if not undone.undo_miss(@at, @week) or undone.cards[@at].due.has(@week) { return none }
    return was.due.last().map(it => diary.date_of_week(@at, it))
  }

  _ = undone.undo_delivery(@at, @week)
  added = undone.cards[@at].due.first_where(it => it != @week and not was.due.has(it))
  added.map(it => diary.date_of_week(@at, it))
}

fn Step.write(self, edit diary: Diary) -> Bool {
  (span, is_florist) = (List.filled_by(@count, i => @week + i), @actor == "admin")
  if not @may_see() { return false }
  match @kind {
    :pause => diary.pause(@at, span, is_florist)
    :resume => diary.resume(@at, span, is_florist)
    :go_away => diary.go_away(@at, @days.0, @days.1, is_florist)
    :stay_home => diary.stay_home(@at, @days.0, @days.1, is_florist)
    :close => diary.close(span, @rounds)
    :reopen => diary.reopen(span, @rounds)
    :deliver => @batch.all(at => diary.round_of(at, @week) == @round and diary.deliver(at, @week))
    :miss => @batch.all(at => diary.round_of(at, @week) == @round and diary.miss(at, @week))
    // One click is only enough if the same week can then be marked again.
    :undo_delivery =>
      (@confirms or @owed_instead(diary) is none) and diary.undo_delivery(@at, @week)
    :undo_miss => (@confirms or @owed_instead(diary) is none) and diary.undo_miss(@at, @week)
    :renew => diary.renew(@at, @count)
    :refund => diary.refund(@at, @count)
    :reschedule => diary.reschedule(@at, weeks_apart(@rhythm), @week)
    :switch_round => diary.switch_round(@at, @round, is_florist)
    :change_day => diary.change_day(@at, @week, @round, is_florist)
  }
}

fn Step.send(self, actor: TestClient, all: [Details], diary: Diary) {
  (shown, span) = (all[@at], weeks(@week, @week + @count - 1))
  batch = @batch.map(at => copy all[at].id)
  rounds = @rounds.map(chosen => chosen.map(it => RoundId(it)))
  trip = Trip { from: date_of(@days.0), through: date_of(@days.1) }
  match @kind {
    :pause => actor.send(Server.pauses.pause(shown.id, span))
    :resume => actor.send(Server.pauses.resume(shown.id, span))
    :go_away => _ = actor.send(Server.trips.add(shown.id, trip))
    :stay_home => actor.send(Server.trips.cancel(shown.id, trip))
    :close => actor.send(Server.closures.close(span, "", rounds: rounds))
    :reopen => actor.send(Server.closures.reopen(span, rounds: rounds))
    :deliver => actor.send(Server.deliveries.mark(batch, week(@week), @round, :delivered))
    :miss => actor.send(Server.deliveries.mark(batch, week(@week), @round, :missed))
    :undo_delivery | :undo_miss => {
      asked = actor.send(Server.deliveries.plan_undo(shown.id, week(@week)))
      expect asked == @owed_instead(diary)
      agreed = if @confirms { asked } else { none }
      mark: Mark = if @kind is :undo_miss { :missed } else { :delivered }
      actor.send(Server.deliveries.unmark(shown.id, week(@week), mark, agreed: agreed))
    }
    :renew => actor.send(Server.sales.renew(Seen.of(shown.balance), @count, ""))
    :refund => actor.send(Server.sales.refund(Seen.of(shown.balance), @count, ""))
    :reschedule =>
      actor.send(Server.amendments.reschedule(Seen.of(shown.timing), @rhythm, week(@week)))
    :switch_round => switch_to(actor, shown.id, @round)
    :change_day => {
      if @may_see() and diary.may_change_day(@at, @week, @actor == "admin") {
        expect actor.send(Server.day_changes.other_days(shown.id, week(@week))).choices
          == @other_rounds(diary).map(round => @choice(shown.id, round, diary))
      }

      actor.send(Server.day_changes.change(Seen.of(@choice(shown.id, @round, diary))))
    }
  }
}

fn Step.may_see(self) -> Bool { @actor == "admin" or @actor == owners[@at] }

// The other rounds that the bouquet could be changed to, in order of day.
fn Step.other_rounds(self, diary: Diary) -> List<Int> {
  by_day(diary, @week).filter(round => {
    var tried = copy diary
    round != diary.round_of(@at, @week) and Step { ..self, round }.write(edit tried)
  })
}

fn Step.choice(self, id: Str, round: Int, diary: Diary) -> DayChoice {
  DayChoice {
    id,
    week: week(@week),
    round,
    date: diary.date_of_round(round, @week),
    is_usual: round == diary.cards[@at].usual_rounds[max(@week, 0)],
  }
}

fn weeks_apart(rhythm: Rhythm) -> Int {
  if rhythm is :weekly { 1 } else { 2 }
}

// ## What the screens should show

fn first_open(diary: Diary, at: Int) -> Int { all_weeks.count(it => diary.is_locked(at, it)) }

fn status_in(diary: Diary, at: Int, number: Int) -> Status? {
  card = diary.cards[at]
  bouquets = card.due + card.delivered.keys()
  if card.delivered.has(number) { return :delivered }
  if card.due.has(number) {
    return if diary.has_passed(at, number) { :unmarked } else { :scheduled }
  }

  if card.missed.has(number) { return :missed }
  if not (card.has_turn(number) and bouquets.any(it => it > number)) { return none }
  if diary.is_closed(at, number) {
    :closed
  } else if card.paused.has(number) {
    :paused
  } else {
    none
  }
}

fn slots_of(diary: Diary, at: Int) -> List<Slot> {
  card = diary.cards[at]
  var slots = List<Slot>(), count = 0
  for number in all_weeks {
    status = status_in(diary, at, number) else continue
    has_bouquet = status is :delivered | :unmarked | :scheduled
    if has_bouquet { count += 1 }
    slots.push(Slot {
      week: week(number),
      date: card.delivered.get(number)
        else card.missed.get(number)
        else diary.date_of_week(at, number),
      status,
      number: if has_bouquet { count } else { none },
      is_past: diary.has_passed(at, number),
      is_changed: card.other_rounds.has(number),
    })
  }

  slots
}

fn minute_of(at: LocalTime) -> Int {
  (at.date.at(at.time) - date_of(0).start_of_day()).ms() / 60_000
}

fn expect_customer_sees(shown: Details, diary: Diary, at: Int) {
  card = diary.cards[at]
  (slots, next) = (slots_of(diary, at), card.due.first_where(it => not diary.has_passed(at, it)))
  expect shown.slots == slots
  expect (shown.balance.bought, shown.balance.delivered) == (card.bought, card.delivered.size)
  expect shown.payments.sum(it => it.bouquets) == card.delivered.size + card.due.size
  expect shown.next == next.map(it => date_of(diary.delivery_day(diary.round_of(at, it), it)))
  expect shown.ends == slots.last_where(it => it.number == card.bought)?.date
  expect shown.timing.next_week == card.due.first().map(week)
  trips = card.absences.map(it => (it.first_day, it.last_day)).filter(it => it.1 >= diary.today())
  expect shown.trips
    == trips.sorted().map(it => Trip { from: date_of(it.0), through: date_of(it.1) })
  expect shown.may_move_from == week(first_open(diary, at))
  expect shown.next_cutoff.map(minute_of)
    == if next is some(it) and not diary.is_locked(at, it) {
      diary.cutoff_minute(at, it)
    } else {
      none
    }

  expect shown.closures.sum(it => it.weeks.span.last - it.weeks.span.first + 1)
    == all_weeks.count(it => diary.is_closed(at, it) and not diary.has_passed(at, it))
}

fn standing_of(diary: Diary, at: Int) -> Standing {
  ahead = diary.cards[at].due.filter(it => not diary.has_passed(at, it))
  if diary.cards[at].due.is_empty() { return :ended }
  if ahead.size <= 3 { return :running_out }
  skipped = all_weeks[..ahead[0]].filter(it => not diary.has_passed(at, it))
  if skipped.any(it => status_in(diary, at, it) == some(:paused)) { :paused } else { :active }
}

fn slots_in(diary: Diary, number: Int, cards: [Int]) -> List<Slot> {
  cards.flat_map(at => slots_of(diary, at).filter(it => it.week == week(number)))
}

fn on_round(diary: Diary, round: Int, number: Int) -> List<Int> {
  all_cards.filter(at => diary.round_of(at, number) == round)
}

fn list_in(diary: Diary, round: Int, number: Int) -> List<Slot> {
  slots_in(diary, number, on_round(diary, round, number))
    .filter(it => it.status is not :paused | :closed)
}

fn by_day(diary: Diary, number: Int) -> List<Int> {
  diary.rounds().sorted_by(round => diary.date_of_round(round, number).day_number())
}

fn shown_rounds(diary: Diary, number: Int) -> List<Int> {
  by_day(diary, number)
    .filter(it => not (diary.not_offered.has(it) and list_in(diary, it, number).is_empty()))
}

fn working_week(diary: Diary) -> Int {
  number = diary.today() / 7
  shown = shown_rounds(diary, number)
  waited_for = if shown.is_empty() { diary.rounds() } else { shown }
  if waited_for.all(round => diary.is_over(round, number)) { number + 1 } else { number }
}

fn expect_lists(shown: board.Board, diary: Diary, number: Int) {
  expect shown.week == week(number)
  expect shown.rounds.map(it => Int(it.round)) == shown_rounds(diary, number)
  for list in shown.rounds {
    cutoff = diary.cutoff_of_round(list.round, number)
    expect list.date == diary.date_of_round(list.round, number)
    expect list.cutoff.map(minute_of) == if cutoff > diary.minute() { cutoff } else { none }
    expect list.stops.map(it => it.slot) == list_in(diary, list.round, number)
  }

  expect shown.paused.map(it => it.slot)
    == slots_in(diary, number, all_cards).filter(it => it.status is :paused)
}

fn expect_florist_sees(florist: TestClient, diary: Diary) {
  (outlook, next) = (florist.send(Server.board.outlook()), working_week(diary))
  so_far = all_weeks[..=next].flat_map(it => count_in(diary, it).rounds)
  expect outlook.unmarked == so_far.filter(it => it.is_past and it.count > it.delivered)
  expect outlook.coming == List.filled_by(52, ahead => count_in(diary, next + ahead))
  expect_lists(florist.send(Server.board.week_of(none)), diary, next)
  if next > 0 {
    expect_lists(florist.send(Server.board.week_of(date_of(7 * (next - 1)))), diary, next - 1)
  }

  expect florist.send(Server.roster.all()).map(it => it.standing)
    == all_cards.map(at => standing_of(diary, at))
}

fn count_in(diary: Diary, number: Int) -> board.WeekCount {
  rounds = by_day(diary, number).map(round => board.RoundCount {
    week: week(number),
    round,
    date: diary.date_of_round(round, number),
    count: on_round(diary, round, number).count(at => diary.cards[at].has_bouquet(number)),
    delivered: on_round(diary, round, number).count(at => diary.cards[at].delivered.has(number)),
    is_closed: diary.closures.has((round, number)),
    is_past: diary.is_over(round, number),
  })

  board.WeekCount {
    week: week(number),
    date: (rounds.first_where(it => it.count > 0 or not diary.not_offered.has(it.round))
      else rounds[0]).date,
    count: diary.cards.count(card => card.has_bouquet(number)),
    is_closed: rounds.all(it => it.is_closed),
    rounds,
  }
}

// ## What must never happen, whatever the rules say

fn expect_nobody_is_out(diary: Diary) {
  for at, card in diary.cards {
    expect not card.due.any(it => diary.is_absent(at, it) and not diary.has_passed(at, it))
  }
}

fn expect_same_locked_counts(before: Diary, diary: Diary) {
  for number in all_weeks[..diary.today() / 7 + 3] {
    (old_counts, counts) = (count_in(before, number).rounds, count_in(diary, number).rounds)
    for i, it in counts {
      if diary.cutoff_of_round(it.round, number) <= diary.minute() { expect it == old_counts[i] }
    }
  }
}

fn expect_only_its_day_moved(step: Step, before: [Details], after: [Details]) {
  for at, was in before {
    expect after[at].round == was.round and after[at].round_starts == was.round_starts
    (had, has) = (was.slots.filter(is_bouquet), after[at].slots.filter(is_bouquet))
    expect has.map(it => it.week) == had.map(it => it.week)
    for i, slot in has {
      expect slot == had[i] or (at == step.at and slot.week == week(step.week))
    }
  }
}

fn is_bouquet(slot: Slot) -> Bool { slot.number is not none }

// ## What the mail should say

fn bouquet_days(diary: Diary, at: Int) -> List<Date> {
  slots_of(diary, at).filter(it => it.number is not none).map(it => it.date)
}

fn in_words(date: Date) -> Text { zone.format("%A, %B %-d, %Y", date.start_of_day()) }

// Returns none unless the subscription has a bouquet on a day when it had none.
fn news_of(before: Diary, diary: Diary, at: Int) -> Text? {
  (had, has) = (bouquet_days(before, at), bouquet_days(diary, at))
  day = try has.first_where(it => not had.has(it))
  number = time.days_between(date_of(0), day) / 7
  cutoff = date_of(0).start_of_day() + diary.cutoff_minute(at, number) * 1m
  advice: Text = if diary.is_locked(at, number) {
    "Its cutoff has passed, so contact the shop"
  } else {
    "You can pause it until {zone.format("%A, %B %-d, %Y at %-I %p", cutoff)}"
  }

  "on {in_words(day)}, and your run ends on {in_words(try has.last())}. {advice}"
}

fn expect_notices(since: Checkpoint, before: Diary, diary: Diary) {
  for name in ["ann", "bo"] {
    theirs = all_cards.filter(at => owners[at] == name)
    (news, mails) = (theirs.filter_map(at => news_of(before, diary, at)), mails_to(name, since))
    expect mails.size == min(news.size, 1)
    for mail in mails {
      expect mail.lines().count(line => line.starts_with("A bouquet")) == news.size
      for item in news { expect mail.contains(item) }
    }
  }
}

// ## The season

fn copy_settings(florist: TestClient, diary: Diary) {
  rounds = diary.rounds()
    .map(it => Round { timetable: diary.timetables[it], is_offered: not diary.not_offered.has(it) })
  wanted = Shop { time_zone: diary.place.zone, rounds }
  _ = florist.send(saving_settings(florist, shop => { shop = wanted }))
}

fn try_new_settings(edit rng: Rng, florist: TestClient, edit diary: Diary) {
  var written = copy diary, timetables = copy diary.timetables
  (round, timetable) = (pick(edit rng, diary.rounds()), draw_timetable(edit rng))
  if timetables.size < 4 and rng.below(4) == 0 {
    timetables.push(timetable)
  } else {
    timetables[round] = timetable
  }

  written.not_offered = Set.of(diary.rounds().filter(_ => rng.below(4) == 0))
  if written.change_settings(pick(edit rng, Place.all), timetables) {
    copy_settings(florist, written)
    diary = written
  } else {
    expect copy_settings(florist, written) fails e and e.kind is :invalid
  }
}

fn open_shop(edit rng: Rng) -> Diary {
  _ = (joined("ann"), joined("bo"))
  var days = List.filled_by(7, i => Weekday.all[i])
  rng.shuffle(edit days)
  var diary = Diary {
    now: Clock.now(),
    place: pick(edit rng, Place.all),
    timetables: days[..1 + rng.below(3)].map(delivery_day => Timetable {
      ..draw_timetable(edit rng),
      delivery_day,
    }),
  }

  copy_settings(signed_in("admin"), diary)
  for owner in owners {
    (bouquets, rhythm) = (1 + rng.below(5), pick(edit rng, Rhythm.all))
    round = pick(edit rng, diary.rounds())
    first = all_weeks.count(it => diary.is_over(round, it)) + rng.below(2)
    _ = sell(owner, bouquets, rhythm, first, round)
    is_sold = diary.sell(bouquets, weeks_apart(rhythm), first, round)
    expect is_sold
  }

  diary
}

fn sign_all_in() -> Map<Text, TestClient> {
  Map.of(["ann", "bo", "admin"], name => (Text(name), signed_in(name)))
}

fn seen_by_customers(people: Map<Text, TestClient>) -> List<Details> {
  people["ann"].send(Server.subscriptions.mine()) + people["bo"].send(Server.subscriptions.mine())
}

fn take_step(step: Step, people: Map<Text, TestClient>, shown: [Details], edit diary: Diary) {
  var written = copy diary
  is_allowed = step.write(edit written)
  if is_allowed {
    step.send(people[step.actor], shown, diary)
    diary = written
  } else {
    expect step.send(people[step.actor], shown, diary) fails e
      and e.kind == if step.may_see() { :invalid } else { :not_found }
  }
}

test "through a whole season, the server agrees with a paper diary" {
  set_time_limit(5m)
  seed = each(1..=30)
  play(() => {
    var rng = random.new(seed)
    var diary = open_shop(edit rng), people = sign_all_in(), signed_in_at = diary.now
    var shown = seen_by_customers(people)
    for _ in 0..120 {
      diary.now += draw_delay(edit rng, diary)
      wait(diary.now - Clock.now(), jumps: 1)

      // A session lasts for 30 days.
      if diary.now - signed_in_at > 28 * 24h { (people, signed_in_at) = (sign_all_in(), diary.now) }

      (before, since) = (copy diary, checkpoint())
      if rng.below(6) == 0 {
        try_new_settings(edit rng, people["admin"], edit diary)
        expect_notices(since, before, diary)
      } else {
        step = Step.draw(edit rng, diary)
        earlier = if step.kind is :change_day { some(seen_by_customers(people)) } else { none }
        take_step(step, people, shown, edit diary)
        if earlier is some(was) {
          expect_only_its_day_moved(step, was, seen_by_customers(people))
        }

        if step.actor != "admin" { expect_same_locked_counts(before, diary) }
        if step.kind is :reopen | :switch_round | :change_day and step.actor == "admin" {
          expect_notices(since, before, diary)
        } else {
          expect mails_to("ann", since).is_empty() and mails_to("bo", since).is_empty()
        }
      }

      shown = seen_by_customers(people)
      expect shown.size == diary.cards.size
      for at in all_cards { expect_customer_sees(shown[at], diary, at) }

      expect_nobody_is_out(diary)
      expect_florist_sees(people["admin"], diary)
    }
  })
}
