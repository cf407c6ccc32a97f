# Twelve Bouquets, Whenever

This is a web app for a florist who sells bouquets in advance. A customer pays for a number of them, which is called a **run**, and gets one every week or every other week. The app counts bouquets and not weeks, so a vacation or a shop closure pushes the end date out, and nobody loses one.

Each weekday on which the shop delivers is a **round**, and has a **cutoff** after which customers can't change that week. Florists record payments, close weeks, see how many bouquets to make, **mark** each as delivered or missed, and see who is running out. Customers sign in to see their dates, pause a week or a whole trip, and move to another round for one week or for good. Admins are florists who also give out roles.

## Try it
You need Stet, and Node 22.15 or later. Start the app from this folder:

    ADMIN_EMAIL=you@example.com ADMIN_PASSWORD=a-long-password stet run --watch

A new shop delivers on Fridays, with a cutoff on Tuesday at 6 PM UTC, until you change that under Settings. The dates below are for Monday, March 1, 2027. On another day you'll see other Fridays, and the same counts.

1. **Sign in** at http://127.0.0.1:8081 with that email address and password.
2. **Record a sale.** Under Subscriptions, click “New subscription”. Enter Ann as the name, any delivery address, and 4 as the bouquets paid for, and click “Record payment”. Her page lists March 5, 12, 19 and 26.
3. **Close a week.** Under Closures, click her second Friday, March 12, and then “Close the shop”. Go back to Ann under Subscriptions. Her last bouquet is now a week later, on April 2.
4. **Pause over that closure.** On her page, click “Pause for a trip”. Enter the closed Friday as the first day away and the next Friday, March 19, as the last, and click “Pause these dates”. The trip covers two Fridays, but one was closed already, so her end moves by just one more week:

   | Mar 5 | Mar 12 | Mar 19 | Mar 26 | Apr 2 | Apr 9 |
   |-|-|-|-|-|-|
   | Bouquet 1 | Shop closed | Paused | Bouquet 2 | Bouquet 3 | Bouquet 4 |

5. **See the week's count.** Under “To make”, the bars for those six weeks read 1, Closed, 0, 1, 1 and 1. Click the one for March 19. That week has 0 bouquets, and lists Ann as paused.

If you give Ann an email address, she's mailed an invitation to sign in and do step 4 herself. `stet run` prints that mail instead of sending it.

## Limits
- A sale or a renewal is for 1 to 104 bouquets, and a run can be renewed any number of times. The app takes no payments, and keeps no amounts of money.
- A shop has up to seven rounds, and a subscription up to 20 trips that aren't over.
- Nothing can be paused, closed or started more than five years ahead. The florist's screens offer the next 52 weeks.
- Anyone can make an account, and there's no limit on how often an account calls the server.
- All the data is held in memory. The tests try a shop of 1,000 subscriptions.

## What may surprise a florist
- **A trip covers one subscription, and not the customer's next.** If you record their next payment as a new subscription, it delivers while they're away. Renew the old one instead.
- **A reschedule mails nobody,** even if it brings a bouquet forward to tomorrow. Customers are only mailed about a new day that comes from a reopening, new settings, or a florist's switch of round or change of day.
- **Nobody is told when the mail relay refuses an address.** An invitation can be lost that way too, or if the relay is down for days. “Invite again” on the subscription's page sends another.
- **A closed week can still get a bouquet.** A closure skips any round whose day has passed. If you close this week on Wednesday and then move the Tuesday round to Thursday, that round is open.
- **Resuming a week lifts every trip from it,** even a trip that wasn't pausing it. If the delivery day then moves into that trip, the bouquet comes.
- **Undo of a miss takes the run's last bouquet, in one click,** even if the miss was made up long ago and the last bouquet is from a renewal.
- **A changed day belongs to its week.** It still applies if a bouquet is later pushed into that week, though no screen shows it meanwhile. It can't be taken back while its new round is closed.
- **Changing next week's day can bring this week's cutoff forward,** since a week closes no later than the one after it.
- **A bouquet that nobody marks still counts as “To come”,** but can't be refunded once its day has passed.
- **The sale form suggests accounts by name,** and anyone can join under any name, so check the email address beside it.

[NOTES.md](NOTES.md) has the rest of the rules.

## What's proved, and what's only tested
The proofs are about calls that return. They take the store and the sign-in library on trust, and start from the day and the hour that the shop's clock shows. Those about changes don't cover what another release saved.

**These are proved:**
- Delivered and scheduled bouquets add up to the number bought. None is scheduled in a paused or closed week, and no week gets two.
- A run only skips a week of its rhythm if that's paused, closed, marked or **set aside**. A week is only set aside if it's empty and past its cutoff, which keeps a late renewal or a missed bouquet from landing there.
- Only its customer and the florists can read a subscription. A customer can change only their own, and there only the delivery details, pauses, trips and rounds. Only a florist changes the settings or the closures.
- Nothing that a customer does adds a bouquet to a round or takes one from it after its cutoff. Before the cutoff, they can always pause any undelivered week of the coming year, or resume it.
- No change to a subscription puts a bouquet on a day that has passed, unless it takes back that week's mark. No refund takes one from such a day, and no new settings move one into or out of the past.
- Only a scheduled bouquet is marked, and a subscription that has had a delivery isn't deleted.
- No closure, reopening, new settings, reschedule, switch, change of day or Undo puts a bouquet on a coming day inside a trip, unless that week was resumed.
- A renewal or a miss adds to the end of a run and keeps its other dates. A refund comes off the end, and a change of day moves just one bouquet.
- The forecast's tally counts each bouquet once, on its own round.

**These are checked on every save:** the number bought equals the payments less the refunds, the shop's time zone exists, and only a florist sets someone else's name.

**These are only tested:**
- Everything that the screens show is only tested, including previews, gathering a week's list and turning the tally into counts. So are mail, invitations and matching a sale to an account.
- So is reading the clock in the shop's time zone, and turning day numbers into dates.
- It's only tested that valid trips, switches and florists' requests are accepted, and that a renewal, a miss or a pause never pushes a bouquet into a trip.
- So are people acting at once, lost replies, crashes, opening older data, and that no other reply leaks a customer's data.

The tests also play drawn seasons on both the server and src/diary.tests, which is a second, plain version of the rules, and compare the two after every step.

## Working on it
A change has to pass both of these, and some of the tests need Chromium:

    stet prove --thorough
    stet test --thorough --scripts

Start with src/run.stet, which lays out a run, and then src/calendar.stet, src/rota.stet and src/trips.stet. src/state.stet has the saved data, and src/rule_list.stet the rules that every change has to pass. The files that src/routes.stet lists export what the screens in site/src/ call. [AGENTS.md](AGENTS.md) says what to watch for, and `stet prove --list-claims` lists every claim.

The page uses Stet's look, data table, dialogs, menus, toasts, combobox and icons. These parts were left:
- **data_table** for the week's deliveries, the renewals and the people. Those are the look's lists, since a row is a name with its buttons, and has no columns to compare.
- **MultiSelect** for a closure's rounds, since there are at most seven, and checkboxes show them all at once.
- **menus** for a bouquet's other days, which are in a dialog since it has to say why some can't be chosen.
- **tabs,** since each screen has its own address and a week's rounds are read one after another, and **tooltips,** since a phone can't hover and every hint is written out.

## Putting it online
Stet's pages are experimental, and `stet doc KNOWN.pages` lists their known bugs.

For a hosting service, run `stet release --verify --target x86_64-linux-gnu` and then `stet deploy docker`, which adds a Dockerfile and out/backup. Ship everything in out/, and give it these settings. `stet doc DEPLOY BACKUPS` has the rest.
- HOST=0.0.0.0 serves other machines, and PORT is 8080 by default. HOSTS lists the names that people call it by, separated by commas, such as notes.example.com or a router's nas.lan or nas.fritz.box. The server refuses any other, apart from an address or a local name such as localhost.
- STET_BEHIND_PROXY=https says that a proxy in front of it handles TLS. With no proxy, as on a local network, set it to `none`. Passwords and cookies then travel unencrypted.
- DATA is the folder that it saves in, which has to be on a disk that lasts. After the first start, set DATA_THERE=1, so that it won't start empty if that disk is missing. Back it up with `out/backup --from FOLDER --to NEW_FOLDER`, and never with cp. Do that before you upgrade from a release without the limit on trips, which can't open what this one saves.
- ADMIN_EMAIL and ADMIN_PASSWORD add an admin. Use an address that's yours, since its mail can reset the password. If no admin can sign in, a new address adds another.
- SMTP is the mail relay's HOST:PORT, and SMTP_LOGIN is user:password@HOST if it needs a login. MAIL_FROM is the sender's address, and SITE_URL is where a mail's links lead. Without these, nobody can make an account, invitations wait, and the florist has to tell customers of new dates. A mail can arrive twice if the server stops just as it's sent.
