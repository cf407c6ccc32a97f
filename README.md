# Twelve Bouquets, Whenever

A prepaid flower subscription that counts deliveries, so skipped weeks and shop closures push the end date out and nobody loses a bouquet.

- **Customers** see their dates and when their run ends, pause a week or a whole trip, take one bouquet on another day of its week, switch to another round, and keep their address up to date. A trip keeps its dates if the delivery day changes.
- **Florists** set up a round for each day that they deliver, record payments, renewals and refunds, close weeks for some rounds or all, see and print each round's bouquets, mark them delivered or missed, and see who is running out.
- **Admins** are florists who also give out roles. Any admin can demote or disable another.

[NOTES.md](NOTES.md) has the rules, and the choices that the brief left open.

## Starting it
Running it this way, and testing it, need Node 22.15 or later. Some tests need Chromium.

    ADMIN_EMAIL=you@example.com ADMIN_PASSWORD=a-long-password stet run --watch

Sign in at http://127.0.0.1:8081, choose the time zone and each round's delivery day and cutoff under Settings, and record a subscription. Its customer is mailed an invitation, which `stet run` prints. Customers can also make an account first. They're also mailed when a reopened week, new settings or a florist's switch or change of day give them a bouquet on a new day.

    stet prove --thorough
    stet test --thorough --scripts
    stet accept    # after a saved type changes

## What's proved, and what's only tested
The proofs are about calls that return, and take the store and the sign-in library on trust. They work in weeks and day numbers, and start from the day and the hour that the shop's clock shows.

**Proved of any run's schedule** (src/run.stet, src/run_proofs.stet):
- Delivered and scheduled bouquets add up to the number bought, however pauses, trips, closures, switches and changed days overlap.
- No bouquet is scheduled in a paused or closed week, and no week gets two.
- A turn is only passed over if it's paused, closed, already marked or set aside. The next list says when one may be set aside.
- Pausing, resuming, closing or reopening weeks never changes which earlier weeks have a bouquet.

**Proved of every change that the server can save,** and checked again at each save (src/state.stet). These don't cover rows that another release saved.
- A customer can change only their own subscription, and there only the delivery details, the trips, the pauses and the rounds. A round that they choose is offered, or is their usual one for that week. They can't change whether a week is paused once its cutoff has passed.
- So nothing that a customer does adds a bouquet to a round, or takes one from it, once that round's cutoff has passed (src/run_proofs.stet).
- Only a florist changes the settings or the closures, and no round is closed or reopened once its day has passed.
- No round is deleted, and no two share a day. A run is only sold on, switched to or changed for a week to a round that the shop has.
- A week that's marked, or whose day has passed, keeps its round.
- Only a scheduled bouquet is marked delivered or missed, and not before its week begins.
- A week is only set aside if the run had no bouquet in it and its cutoff has passed.
- No change to a subscription puts a bouquet in a week whose delivery day has passed, unless it takes back that week's mark.
- No change of settings moves a bouquet that's waiting to be marked into the past, or out of it.
- No change of settings or closures puts a bouquet on a coming day inside a saved trip, unless its week was resumed after that trip was entered.
- A subscription with a bouquet marked delivered isn't deleted.

**Proved of each request that's accepted,** with the closures and settings that are saved:
- A sale saves the number, the rhythm, the round and the first week that were asked for (src/sales.stet).
- A renewal keeps every date, and adds its bouquets after them, in weeks whose cutoff is ahead. A refund takes its bouquets off the end.
- A mark goes on every subscription that's listed and on no other, is only accepted for their own round, and changes none of their other dates, marks or pauses. A delivery is dated on its week's delivery day. A missed bouquet goes to the end, in a week whose cutoff is ahead (src/deliveries.stet).
- Taking back a mark keeps the other dates, except that a missed bouquet returns to its week from the end, unless a trip takes that week. It adds a date in another week only if the request names that date.
- A pause, a resumption, a closure or a reopening changes just the weeks that were asked for, and just the chosen rounds whose day is ahead (src/pauses.stet, src/closures.stet). A reopening may also open those weeks for rounds that have yet to be added. The only other change is that a trip may take over a week of its own that had no bouquet.
- A new rhythm or start keeps the bouquets, the marks and the pauses, and moves no bouquet from a day that has passed (src/amendments.stet).
- A switch starts in the first week from which nothing is marked and no cutoff has passed, or for a florist no delivery day, on either round (src/switches.stet). Earlier weeks keep their round, and past ones their bouquets. From then on, no day is changed. The run keeps its rhythm, its marks and its own pauses, its trips follow, and its dates are those that the request confirms.
- A change of day puts just that week's bouquet on the chosen round, on the date that the request names (src/day_changes.stet). The same weeks have a bouquet as before, so no week's total changes, and every other week keeps its date and its round. The run's usual rounds stay, and choosing the usual one takes the change back. The only other change is that a trip may take over a week that had no bouquet.
- A day is only changed for a scheduled bouquet, before both cutoffs or, for a florist, up to both days. The chosen round isn't closed. The days that are listed are just the other rounds' that pass these tests, that the user may choose, and that are outside their trips or in a week that was resumed.
- No reschedule, switch, change of day or Undo puts a bouquet on a coming day inside a saved trip, unless its week was resumed.
- A sale, a deletion or a change to one subscription touches no other. Of those, only a change of customer gives it to another account or name, and only a change of delivery details sends it elsewhere. Neither changes its run.
- A trip's plan pauses no week outside the trip, and names any of its delivery days that it leaves neither paused nor delivered. So does entering the trip, though another trip may then take over a week (src/pauses.stet).
- Canceling a trip frees just those of its weeks that the user may still move, and that aren't paused on their own or by another trip.
- New settings give every run back the weeks that they reopen. Of the weeks that get a new delivery day, trips pause just those whose new day is in them, apart from those that are marked, past or resumed. They may also take over a week that had no bouquet. Nothing else in a run changes, and nor does who gets it (src/shop.stet).
- New settings keep the date of each delivered or missed bouquet, of each unmarked one whose day has passed, and of each week before the current one.

**Also proved:**
- A customer is never refused a pause or a resumption of their own weeks in the coming year whose cutoff is ahead, unless they're pausing a delivered one.
- Each coming week's delivery and cutoff fall on the weekdays that the florist chose for the run's round. A week is open until its cutoff's hour, or the next week's if that's earlier (src/calendar.stet).
- A run's list of weeks shows every scheduled and delivered bouquet as such, and no other week (src/timeline.stet).
- The tally counts each bouquet of the subscriptions that it's given once, on its own round, and the forecast's total for a week is the sum of its rounds. Each bouquet that the week's screen is given goes on exactly one list, which is its own round's (src/board.stet).
- A subscription opens for its customer and for florists, and for nobody else (src/access.stet). The compiler checks that queries have no other way to look inside one. The job that mails a notice can only open those of the account that it's for.
- A customer who asks for someone else's subscription, or plans a trip, a switch or a change of day on it, gets the same refusal as if it didn't exist (src/privacy_proofs.stet).

**Checked on every save:** the number bought equals the payments less the refunds, no more than that are delivered, the shop's time zone exists, only a florist sets someone else's name, and only they change their own list of those who weren't mailed.

**Only tested:**
- Reading the shop's clock in its time zone, and turning day numbers into dates.
- That valid trips, switches and changes of day and a florist's valid requests are accepted, and the limit of five years.
- That closures, new settings, switches and changes of day leave a subscription's payments alone, and that changing one round moves no date on another.
- That data from before there were rounds opens as one round.
- Which dates are shown as changed, the order and the dates of the days that are listed, and a week's first and last days on the closures calendar.
- Which rounds are shown, when the first screen moves on, and the cutoff that's shown.
- Who is mailed about a new day, what the mail says, trying it again, and what the florist is told of missing mail and waiting invitations.
- When Undo asks first, and the date that it shows.
- Which bouquets a trip's plan says will move, and its new end date.
- Gathering the subscriptions for a list or a count, all that the screens show, and matching a sale to an account by its email address.
- That changes to an address, a customer or the settings save what was typed.
- People acting at once, lost replies, crashes and restarts (src/season.tests), and that no other reply leaks a customer's data (src/access.tests).

src/diary.tests is a second, plain version of the shop's rules. src/diary_season.tests plays drawn seasons on both it and the server, with three subscriptions, four time zones and up to four rounds that keep changing. After each step it compares what was accepted, the customers' dates, trips and mail, and the florist's lists and counts.

## Reading the code
Start with src/run.stet, which lays out a run, src/rota.stet, which says what round it's on, and src/calendar.stet. src/state.stet has the saved data and its rules, and src/access.stet says who may do what. The files that src/routes.stet lists export what the screens in site/src/ call. package.stet limits what the server and the page can reach.

The page uses Stet's look, data table, dialogs, menus, toasts, combobox and icons. These parts were left:
- **data_table** for the week's deliveries, the renewals and the people. Those are the look's lists, since a row is a name with its buttons, and has no columns to compare.
- **MultiSelect** for a closure's rounds, since there are at most seven, and checkboxes show them all at once.
- **menus** for a bouquet's other days, which are in a dialog since it may have to say why there are none.
- **tabs,** since each screen has its own address and a week's rounds are read one after another, and **tooltips,** since a phone can't hover and every hint is written out.

## Putting it online
Stet's pages are experimental, and `stet doc KNOWN.pages` lists their known bugs.

For a hosting service, run `stet release --verify --target x86_64-linux-gnu` and then `stet deploy docker`, which adds a Dockerfile and out/backup. Ship everything in out/, and give it these settings. `stet doc DEPLOY BACKUPS` has the rest.
- HOST=0.0.0.0 serves other machines, and PORT is 8080 by default. HOSTS lists the names that people call it by, separated by commas, such as notes.example.com or a router's nas.lan or nas.fritz.box. The server refuses any other, apart from an address or a local name such as localhost.
- STET_BEHIND_PROXY=https says that a proxy in front of it handles TLS. With no proxy, as on a local network, set it to `none`. Passwords and cookies then travel unencrypted.
- DATA is the folder that it saves in, which has to be on a disk that lasts. After the first start, set DATA_THERE=1, so that it won't start empty if that disk is missing. Back it up with `out/backup --from FOLDER --to NEW_FOLDER`, and never with cp. Do that before you upgrade from a release without rounds or without “Change day”, which can't open what this one saves.
- ADMIN_EMAIL and ADMIN_PASSWORD add an admin. Use an address that's yours, since its mail can reset the password. If no admin can sign in, a new address adds another.
- SMTP is the mail relay's HOST:PORT, and SMTP_LOGIN is user:password@HOST if it needs a login. MAIL_FROM is the sender's address, and SITE_URL is where a mail's links lead. Without these, invitations wait, and the florist has to tell customers of new dates. A mail can arrive twice if the server stops just as it's sent.
