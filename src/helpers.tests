// What more than one test file uses. A scene runs inside `play`, which main.tests has, since only
// that can start `main`.
//
// `Server.FILE.NAME(…)` makes the call that the page would. A client's `send` sends it and returns
// the result, or fails as it would on the page. `post_call` returns the whole reply. A helper whose
// name ends in -ing returns its call unsent, so that a scene can choose who sends it, and when.
import calls { Edit, ExportCall, Seen }
import email { Email }
import test_tabs { BrowserTab, css }
import time { Date }
import server/scenarios {
  Checkpoint, Reply, TestClient, anonymous, as_user, becomes_true, checkpoint, last_as_reply, wait,
}
import ./account
import ./board
import ./calendar { Almanac, Calendar, Span, Timetable, Week, Weekday }
import ./closures
import ./day_changes
import ./deadlines
import ./deliveries { Mark }
import ./pauses
import ./people
import ./reset
import ./roles { Role }
import ./rota { RoundId }
import ./run { Rhythm, Run }
import ./sales { Plan, Quantity }
import ./shop
import ./state { Customer, Delivery, Round, Shop }
import ./subscriptions { Balance }
import ./switches
import ./trips { Trip }

// ## Dates

pub fn date(text: Str) -> Date { Date.parse(text) else panic("not a date") }

// Counts days from the Monday on which every scene starts, so `date_of(0)` is March 1, 2027.
pub fn date_of(day: Int) -> Date { date("2027-03-01").plus_days(day) else panic("it's near") }

// Counts from the week in which every scene starts, so `week(0)` delivers on Friday, March 5, 2027.
pub fn week(number: Int) -> Week { 2982 + number }

pub fn weeks(first: Int, last: Int) -> Span { Span { first: week(first), last: week(last) } }

pub fn in_march(from: Int, through: Int) -> Trip {
  Trip { from: date_of(from - 1), through: date_of(through - 1) }
}

// ## People

// The settings in `play` add an admin, who is `signed_in("admin")`.
pub fn signed_in(name: Str) -> TestClient {
  signing_in = Server.account.sign_in("{name}@example.com", "a-password")
  as_user(name).with_login(anonymous().post_call(signing_in))
}

pub fn joined(name: Str) -> TestClient {
  since = checkpoint()
  _ = post_join(name, none)
  as_user(name).with_login(post_join(name, mailed_code(name, since)))
}

// Returns someone whom the admin has invited, and their account's id.
pub fn invited(name: Str, role: Role = :customer) -> (TestClient, Text) {
  (admin, since) = (signed_in("admin"), checkpoint())
  admin.send(Server.people.invite(name, "{name}@example.com", role))
  anonymous().send(Server.reset.set_password(mailed_code(name, since), "a-password"))
  (signed_in(name), id_of(admin, name))
}

pub fn id_of(staff: TestClient, name: Str) -> Text {
  everyone = staff.send(Server.people.list())
  copy (everyone.first_where(it => it.email == "{name}@example.com") else panic("not listed")).id
}

pub fn post_join(name: Str, code: Text?) -> Reply {
  anonymous().post_call(Server.account.join(name, "{name}@example.com", "a-password", code))
}

pub fn join_by_form(tab: BrowserTab, name: Str) {
  tab.click("Create an account")
  tab.type("Email", "{name}@example.com")
  tab.type("Name", name)
  tab.type("Password", "a-password")
  since = checkpoint()
  tab.click("Join")
  tab.type("Code", mailed_code(name, since))
  tab.click("Join")
}

pub fn sign_in_by_form(tab: BrowserTab, name: Str, password: Str) {
  tab.type("Email", "{name}@example.com")
  tab.type("Password", password)
  tab.click("Sign in")
}

// Tries to choose a password with a mailed link's code.
pub fn opens_account(code: Str) -> Bool {
  anonymous().post_call(Server.reset.set_password(code, "a-password")).status() < 300
}

// ## Settings and rounds

// The call that saves the settings, with these edits to what the client is now shown.
pub fn saving_settings(client: TestClient, make_edits: fn(edit Shop)) -> ExportCall<Shop> {
  old_shop = client.send(Server.shop.settings())
  var shop = copy old_shop
  make_edits(edit shop)
  Server.shop.update(Edit.of(old_shop, shop))
}

pub fn save_settings(make_edits: fn(edit Shop)) {
  florist = signed_in("admin")
  _ = florist.send(saving_settings(florist, make_edits))
}

pub fn set_rounds(rounds: [Round]) {
  save_settings(shop => { shop.rounds = rounds })
}

// Gives a shop with one round another delivery day.
pub fn move_to(delivery_day: Weekday) { set_rounds([round_on(delivery_day)]) }

pub const fridays: RoundId = 0
pub const tuesdays: RoundId = 1

pub fn round_on(delivery_day: Weekday, cutoff_day: Weekday = :tuesday) -> Round {
  Round { timetable: Timetable { delivery_day, cutoff_day } }
}

// The round that `two_rounds` adds, whose id is then `tuesdays`.
pub const offices = Round {
  timetable: Timetable { delivery_day: :tuesday, cutoff_day: :saturday, cutoff_hour: 12 },
}

// The same round, with its cutoff on Saturday at noon, on another day.
pub fn offices_on(delivery_day: Weekday, is_offered: Bool = true) -> Round {
  Round { timetable: Timetable { ..offices.timetable, delivery_day }, is_offered }
}

// ## Subscriptions

pub fn customer_named(name: Str) -> Customer {
  Customer { name, email: Email.read("{name}@example.com") }
}

pub fn selling(
  name: Str,
  bouquets: Quantity,
  rhythm: Rhythm = :weekly,
  from: Int = 0,
  round: RoundId = 0,
) -> ExportCall<Text> {
  plan = Plan { bouquets, rhythm, first_week: week(from), round }
  Server.sales.start(customer_named(name), Delivery { address: "1 {name} Street" }, plan, "Cash")
}

// Has the admin record a sale, and returns its id.
pub fn sell(
  name: Str,
  bouquets: Quantity,
  rhythm: Rhythm = :weekly,
  from: Int = 0,
  round: RoundId = 0,
) -> Text {
  signed_in("admin").send(selling(name, bouquets, rhythm, from, round))
}

// The balance to pass back with a renewal, a refund or a deletion.
pub fn seen(florist: TestClient, id: Str) -> Seen<Balance> {
  Seen.of(florist.send(Server.subscriptions.one(id)).balance)
}

pub fn marking(
  id: Str,
  number: Int,
  outcome: Mark = :delivered,
  round: RoundId = 0,
) -> ExportCall<()> {
  Server.deliveries.mark([id], week(number), round, outcome)
}

pub fn enter(client: TestClient, id: Str, trip: Trip) {
  _ = client.send(Server.trips.add(id, trip))
}

// This also checks that the dates are those that were shown.
pub fn switch_to(client: TestClient, id: Str, round: RoundId) {
  shown = client.send(Server.switches.plan(id, round))
  client.send(Server.switches.switch_round(Seen.of(shown)))
  slots = client.send(Server.subscriptions.one(id)).slots
  expect slots.filter(it => it.status is :scheduled | :unmarked).map(it => it.date) == shown.dates
}

// Chooses one of the days that are listed.
pub fn change_day(client: TestClient, id: Str, number: Int, round: RoundId) {
  listed = client.send(Server.day_changes.other_days(id, week(number))).choices
  choice = listed.first_where(it => it.round == round) else panic("that day isn't listed")
  client.send(Server.day_changes.change(Seen.of(choice)))
}

// ## Shops to start from

// Ann and Cy have four bouquets on Fridays, and Bo has four on Tuesdays. Returns Ann's, Bo's and
// Cy's subscriptions.
pub fn two_rounds() -> (Text, Text, Text) {
  _ = (joined("ann"), joined("bo"), joined("cy"))
  set_rounds([Round {}, offices])
  (sell("ann", 4), sell("bo", 4, round: tuesdays), sell("cy", 4))
}

// Week:  0  1  2  3  4  5  6
// Ann    x  x  -  x  x
// Bo     x     -     x     x
// Cy     p  x  -  x            The shop is closed in week 2, and Cy has paused week 0.
pub fn busy_shop() -> TestClient {
  florist = signed_in("admin")
  (_, _, cy) = (sell("bo", 3, :every_other_week), sell("ann", 4), sell("cy", 2))
  florist.send(Server.pauses.pause(cy, weeks(0, 0)))
  florist.send(Server.closures.close(weeks(2, 2), "Vacation"))
  florist
}

// Ann's only bouquet is on Sunday, March 7, whose own cutoff is the day before. After that she's on
// Mondays, and the cutoff for March 8 is on Wednesday, March 3. Returns her subscription.
pub fn sunday_then_monday() -> Text {
  set_rounds([round_on(:sunday, cutoff_day: :saturday), round_on(:monday, cutoff_day: :wednesday)])
  (ann, id) = (joined("ann"), sell("ann", 1))
  switch_to(ann, id, 1)
  id
}

// ## Reading back

// The days of the bouquets that haven't been delivered. Each reading also checks that none is lost.
pub fn dates(client: TestClient, id: Str) -> List<Text> {
  shown = client.send(Server.subscriptions.one(id))
  to_come = shown.slots.filter(slot => slot.status is :scheduled | :unmarked)
  delivered = shown.slots.count(slot => slot.status is :delivered)
  expect delivered + to_come.size == shown.payments.sum(payment => payment.bouquets)
  to_come.map(slot => deadlines.day_text(slot.date))
}

// Reads each round that's shown as "2027-03-02: bo".
pub fn lists(florist: TestClient, day: Str? = none) -> List<Text> {
  rounds = florist.send(Server.board.week_of(day.map(it => date(it)))).rounds
  rounds.map(list => "{list.date}: {list.stops.map(it => copy it.name).join(" ")}")
}

// Reads each tile as "Mar 5: Bouquet 1".
pub fn tiles(tab: BrowserTab) -> List<Text> {
  (days, captions) = (tab.texts(css(".slot h3")), tab.texts(css(".slot p")))
  List.filled_by(days.size, i => "{days[i]}: {captions[i]}")
}

pub fn figures(tab: BrowserTab) -> List<Text> { tab.texts(css(".figures dd")) }

// ## Mail

pub fn restart_with_mail(is_set_up: Bool) {
  scenarios.start([if is_set_up { "MAIL_FROM=app@example.com" } else { "MAIL_FROM=" }])
}

pub fn mails_to(name: Str, since: Checkpoint) -> List<Text> {
  wait(2s)
  since.outgoing_calls("MAIL {name}@example.com").map(it => copy it.body)
}

// Which of Ann, Bo and Cy have been mailed, with a name for each mail.
pub fn mailed(since: Checkpoint) -> List<Text> {
  ["ann", "bo", "cy"].flat_map(name => mails_to(name, since).map(_ => Text(name)))
}

// Returns the code in the newest mail to them, which starts with that or with a link that ends in
// it.
pub fn mailed_code(name: Str, since: Checkpoint) -> Text {
  to_them: Text = "MAIL {name.lower_ascii()}@example.com"
  expect becomes_true(20s, () => not since.outgoing_calls(to_them).is_empty())
  line = copy last_as_reply(since.outgoing_calls(to_them)).body.lines()[0]
  Text(line.cut('#').1 else line)
}

// ## Runs and calendars, with no server

pub fn calendar_on(day: Str, hour: time.Hour = 9, timetable: Timetable = Timetable {}) -> Calendar {
  almanac = Almanac { timetables: [timetable], former_days: [], day: date(day).day_number(), hour }
  almanac.of_round(0)
}

pub fn run_of(bought: Size, rhythm: Rhythm = :weekly) -> Run {
  Run { bought, rhythm, first_week: week(0) }
}

pub fn week_set(numbers: [Int]) -> Set<Week> { Set.of(numbers.map(week)) }

// The schedule, counted as `week` counts.
pub fn numbers(run: Run, closed: [Int] = []) -> List<Int> {
  run.schedule(week_set(closed)).map(scheduled => scheduled - week(0))
}
