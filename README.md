# Twelve Bouquets, Whenever

A prepaid flower subscription that counts deliveries, so skipped weeks and shop closures push the end date out and nobody loses a bouquet.

- **Customers** see their dates and when their run ends, pause a week or a whole trip, take one bouquet on another day of its week, switch to another round, and keep their address up to date. A trip keeps its dates if the delivery day changes. A subscription can have at most 20 trips that aren't over.
- **Florists** set up a round for each day that they deliver, record payments, renewals and refunds, close weeks for some rounds or all, see and print each round's bouquets, mark them delivered or missed, and see who is running out.
- **Admins** are florists who also give out roles. Any admin can demote or disable another.

[NOTES.md](NOTES.md) has the rules, and the choices that the brief left open.

## Starting it
Running it this way, and testing it, need Node 22.15 or later. Some tests need Chromium.

    ADMIN_EMAIL=you@example.com ADMIN_PASSWORD=a-long-password stet run --watch

Sign in at http://127.0.0.1:8081, choose the time zone and each round's delivery day and cutoff under Settings, and record a subscription. Its customer is mailed an invitation, which `stet run` prints. If that expires or never arrives, “Forgot your password?” sends them another, and so does “Invite again” on the subscription's page. Customers can also make an account first. They're also mailed when a reopened week, new settings or a florist's switch or change of day give them a bouquet on a new day.

    stet prove --thorough
    stet test --thorough --scripts
    stet accept    # after a saved type changes

## What's proved, and what's only tested
The proofs are about calls that return, and take the store and the sign-in library on trust. They work in weeks and day numbers, and start from the day and the hour that the shop's clock shows.

Some words that the lists use:
- A **run** is one subscription's bouquets, and its **turns** are every week or every other week from its start.
- A week is **marked** once its bouquet is recorded as delivered or missed.
- A week is **open** to a customer until its cutoff, or until their next week's cutoff if that comes first.
- An empty week is **set aside** so that a late renewal or a missed bouquet doesn't land in it.
- A trip **takes over** a week when it pauses one that has its delivery day in the trip, and had no bouquet. This can happen along with any pause, trip, closure, reopening, reschedule, switch, change of day, Undo or new settings.

**Proved of any run's schedule** (src/run.stet, src/run_proofs.stet):
- Delivered and scheduled bouquets add up to the number bought, however pauses, trips, closures, switches and changed days overlap.
- No bouquet is scheduled in a paused or closed week, and no week gets two.
- A turn is only passed over if it's paused, closed, marked or set aside.
- Pausing, resuming, closing or reopening weeks never changes which earlier weeks have a bouquet.

**Proved of every change that the server can save,** and checked again at each save (src/state.stet). These don't cover rows that another release saved.
- A customer can change only their own subscription, and there only the delivery details, the trips, the pauses and the rounds. A round that they choose is offered, or is their usual one for that week.
- A customer can't pause or resume a week that's no longer open. Nothing that they do adds a bouquet to a round, or takes one from it, once that round's cutoff has passed (src/run_proofs.stet).
- Only a florist changes the settings or the closures, and no round is closed or reopened once its day has passed.
- No round is deleted, no two share a day, and a run is only put on a round that the shop has.
- A week that's marked, or whose day has passed, keeps its round.
- Only a scheduled bouquet is marked, and not before its week begins.
- A week is only set aside if the run had no bouquet in it and it's no longer open.
- No change to a subscription puts a bouquet on a day that has passed, unless it takes back that week's mark.
- A refund takes no bouquet whose day has passed, and changes no mark.
- A subscription only gains a trip if it then has at most 20 that aren't over, and none that ended over a week ago.
- No change of settings moves an unmarked bouquet into the past, or out of it.
- No change of settings or closures puts a bouquet on a coming day inside a trip, unless its week was resumed after that trip was entered.
- A subscription with a bouquet marked delivered isn't deleted.

**Proved of each request that's accepted,** going by the closures and settings that it finds:
- A sale saves the number, the rhythm, the round and the first week that were asked for (src/sales.stet).
- A renewal keeps every date, and adds its bouquets after them, in open weeks. A refund takes its bouquets off the end.
- Marking marks all the subscriptions that were chosen and no other, each on its own round, and keeps their other dates, marks and pauses. A delivery gets its week's delivery date. A missed bouquet goes to the end, in an open week (src/deliveries.stet).
- Undo keeps the other dates, except that a missed bouquet comes back from the end to its own week, unless a trip takes that over. It adds a date in another week only if the request names that date.
- Just the weeks that were asked for are paused, resumed, closed or reopened. Just the chosen rounds whose day is ahead are closed or reopened, though a reopening may also cover rounds that have yet to be added (src/pauses.stet, src/closures.stet).
- A reschedule keeps the number of bouquets, the marks and the pauses, and moves no bouquet from a day that has passed (src/amendments.stet).
- A switch starts in the first week from which nothing is marked and neither round's cutoff has passed. For a florist it goes by the delivery days, and not the cutoffs (src/switches.stet). Earlier weeks keep their round, and past ones their bouquets. The run keeps its rhythm, its marks and its own pauses, and loses any changed days from that start on.
- A change of day moves just that week's bouquet, to the round and the date that were chosen (src/day_changes.stet). No other bouquet's date or round changes, and no week's total. The run's usual round stays, and choosing it takes the change back.
- A day is only changed for a scheduled bouquet, and to a round that isn't closed. A customer needs the week to be open on both rounds, and a florist needs neither day to have passed. “Change day” offers just the other rounds that this user could choose. It rules out all the rest, apart from those that a customer may never choose, each for a reason that's true.
- No reschedule, switch, change of day or Undo puts a bouquet on a coming day inside a trip, unless its week was resumed.
- A sale, a deletion or a change to one subscription touches no other subscription. Only editing its customer or its delivery details changes who has it or where it goes, and neither edit changes its run.
- Entering a trip pauses no week outside it. Any of its delivery days that's left neither paused nor delivered is reported as too late. The same goes for its preview (src/pauses.stet). It keeps every other trip, unless that ended over a week ago.
- Canceling a trip frees just those of its weeks that the user may still move, and that aren't paused on their own or by another trip.
- When new settings or a switch give a week a new delivery day, a trip pauses it just if the new day is in that trip and the week wasn't resumed. Weeks that are marked or past stay as they are.
- New settings free each week that was set aside and is now open again. Apart from that and their trips, runs and who gets them stay the same (src/shop.stet).
- New settings keep the date of each marked bouquet, of each unmarked one whose day has passed, and of each week before the current one.

**Also proved:**
- A customer can always pause or resume their own open weeks in the coming year, except that they can't pause a delivered one.
- Each coming week's delivery and cutoff fall on the weekdays that the florist chose for its round, and the cutoff passes at the chosen hour (src/calendar.stet).
- A run's list of weeks shows every scheduled and delivered bouquet and every miss as such, and shows no other week as having one (src/timeline.stet).
- The forecast's tally counts each bouquet once, on its own round, and a week's total is the sum of its rounds' counts. Turning that tally into each round's count is only tested (src/board.stet).
- Each bouquet that's found for a week goes on just one round's list. Finding the bouquets, and which round each is on, is only tested.
- A subscription can be read by its customer and by florists, and by nobody else (src/access.stet). The compiler checks that queries have no other way to look inside one. The job that mails a customer can only read that customer's.
- A customer who asks for someone else's subscription, or previews a trip, a switch or a change of day on it, gets the same refusal as if it didn't exist (src/privacy_proofs.stet).

**Checked on every save:**
- The number bought equals the payments less the refunds, and no more than that are delivered.
- The shop's time zone exists.
- Only a florist sets someone else's name, and each florist changes only their own list of those who weren't mailed.

**Only tested:**
- Reading the shop's clock in its time zone, and turning day numbers into dates.
- That valid trips, switches and changes of day and a florist's valid requests are accepted, and the limit of five years.
- That a florist's request leaves alone the closures, settings and record of payments that it isn't about, and that changing one round moves no date on another.
- That a renewal, a miss or a pause never pushes a bouquet into a trip.
- The dates in a preview: a sale's, a switch's, Undo's, the days that “Change day” lists, and the bouquets that a trip will move and its new end. So it's only tested that a switch gives the dates that it showed.
- That data from before there were rounds opens as one round, and that trips from an earlier release keep their resumed weeks.
- That one customer's calls leave their subscription small (src/trips.tests), and the florist's changes within the server's memory (test/many_trips.mjs).
- Whom “Forgot your password?” and “Invite again” mail and how often, that the reply is the same for every address, and that a first password takes a mailed link (src/reset.tests, src/customers.tests).
- All that the screens show, including which dates are shown as changed, which rounds and cutoff are shown, when the first screen moves on, when Undo asks first, the refund dialog's counts, the sale form's suggestions and email, and a week's days on the closures calendar.
- Who is mailed about a new day, what the mail says, trying it again, and what the florist is told of missing mail and waiting invitations.
- Gathering the subscriptions for a list or a count, and matching a sale to an account by its email address.
- That a name, an address or the settings are saved as they were typed.
- People acting at once, lost replies, crashes and restarts (src/season.tests), and that no other reply leaks a customer's data (src/access.tests).

src/diary.tests is a second, plain version of the shop's rules. src/diary_season.tests plays drawn seasons on both it and the server, with three subscriptions, four time zones and up to four rounds that keep changing. After each step it compares what was accepted, the customers' dates, trips and mail, and the florist's lists and counts.

## Reading the code
Start with src/run.stet, which lays out a run, src/rota.stet, which says what round it's on, src/trips.stet and src/calendar.stet. src/state.stet has the saved data and its rules, and src/access.stet says who may do what. The files that src/routes.stet lists export what the screens in site/src/ call. package.stet limits what the server and the page can reach.

The page uses Stet's look, data table, dialogs, menus, toasts, combobox and icons. These parts were left:
- **data_table** for the week's deliveries, the renewals and the people. Those are the look's lists, since a row is a name with its buttons, and has no columns to compare.
- **MultiSelect** for a closure's rounds, since there are at most seven, and checkboxes show them all at once.
- **menus** for a bouquet's other days, which are in a dialog since it has to say why some can't be chosen.
- **tabs,** since each screen has its own address and a week's rounds are read one after another, and **tooltips,** since a phone can't hover and every hint is written out.

## Putting it online
Stet's pages are experimental, and `stet doc KNOWN.pages` lists their known bugs.

For a hosting service, run `stet release --verify --target x86_64-linux-gnu` and then `stet deploy docker`, which adds a Dockerfile and out/backup. Ship everything in out/, and give it these settings. `stet doc DEPLOY BACKUPS` has the rest.
- HOST=0.0.0.0 serves other machines, and PORT is 8080 by default. HOSTS lists the names that people call it by, separated by commas, such as notes.example.com or a router's nas.lan or nas.fritz.box. The server refuses any other, apart from an address or a local name such as localhost.
- STET_BEHIND_PROXY=https says that a proxy in front of it handles TLS. With no proxy, as on a local network, set it to `none`. Passwords and cookies then travel unencrypted.
- DATA is the folder that it saves in, which has to be on a disk that lasts. After the first start, set DATA_THERE=1, so that it won't start empty if that disk is missing. Back it up with `out/backup --from FOLDER --to NEW_FOLDER`, and never with cp. Do that before you upgrade from a release without the limit on trips, which can't open what this one saves.
- ADMIN_EMAIL and ADMIN_PASSWORD add an admin. Use an address that's yours, since its mail can reset the password. If no admin can sign in, a new address adds another.
- SMTP is the mail relay's HOST:PORT, and SMTP_LOGIN is user:password@HOST if it needs a login. MAIL_FROM is the sender's address, and SITE_URL is where a mail's links lead. Without these, invitations wait, and the florist has to tell customers of new dates. A mail can arrive twice if the server stops just as it's sent.
