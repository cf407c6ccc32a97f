# Notes

## Open questions
None.

## Rules that must always hold
Who may see and do what:
- A **visitor** can only sign in or make an account.
- A **customer** sees only their own subscriptions. They can pause and resume their own weeks, enter and cancel their own trips, switch to a round that's offered, change one bouquet's day to such a round's or back to their usual one, and change where their flowers go. They can change nothing else.
- A **florist** sees every subscription. Only a florist records payments and refunds, marks bouquets, closes weeks, adds or changes rounds and changes the shop's settings.
- An **admin** is a florist who also gives out roles.
- Only someone who can read an address's mail can choose its account's first password.
- Nothing that one customer does keeps a florist from closing a week, marking, refunding or saving the settings.

Rounds:
- A shop has one to seven rounds, each on a different weekday. None is ever deleted.
- In each week a subscription is on just one round: its usual one, unless that week's day was changed. Every rule about the delivery day, the cutoff or a closure goes by that round.
- Every bouquet is on exactly one round's list, and a week's total is the sum of its rounds' counts.
- Nothing that a customer does changes any round's count once its cutoff has passed.
- A switch never changes the date or the round of an earlier week or a marked bouquet.
- Changing a bouquet's day changes no other bouquet's date, and no week's total. It never changes a bouquet that's marked, or whose day has passed.

Bouquets:
- Delivered and scheduled bouquets always add up to the number bought, however pauses, trips, closures, switches, changed days and new settings overlap.
- The number bought is what was paid for, less what was refunded. A delivered bouquet can't be refunded.
- A refund never takes a bouquet whose day has passed, and never hides a mark.
- No bouquet is scheduled in a week that's paused or closed, and a subscription never gets two in one week.
- Nobody waits longer than they have to: a run takes every free week of its rhythm until it's used up.
- A customer can't pause or resume a week whose cutoff has passed, even by entering or canceling a trip.
- No reopening, settings, reschedule, switch, change of day or Undo puts a bouquet on a coming day inside a saved trip, except in a week that someone resumed.
- Only a scheduled bouquet can be marked delivered or missed, only once, and not before its week begins.
- A bouquet that's added or made up never lands on a day that has passed.
- New settings never move a bouquet into the past or out of it. If they would, they're refused until that bouquet is marked or moved, even if its customer chose that day.
- New settings never change the date of a bouquet that's delivered or missed, of an unmarked one whose day has passed, or of a week before the current one.
- A renewal, a delivery or a miss never moves a run's other dates.
- A round can't be closed or reopened in a week once its day has passed.
- A subscription with a bouquet marked delivered can't be deleted.

## Other rules that a user would notice
- A week runs from Monday to Sunday. Each round has one delivery day and one cutoff a week, which go by the shop's time zone. A shop with one round is never asked to choose one.
- The cutoff doesn't bind a florist, who can pause or resume a week up to its delivery day. Nor does it cover a customer's address, which they can change even after the week's list is printed.
- A run keeps its rhythm, so an every-other-week bouquet that's skipped comes two weeks later.
- A bouquet that nobody marks stays scheduled on its day, and the florist is asked until they mark it delivered or missed.
- Until a florist saves the settings, there's one round. Its flowers go out on Fridays, and changes close on Tuesday at 6 PM UTC.
- New settings apply at once, so a later cutoff can reopen a week. Every bouquet that's still ahead on a round takes its new delivery day, and other rounds are left alone. Rounds are part of the settings, so two can swap days in one save.
- The current week keeps its date only if both its old day and its new one have passed. If a marked bouquet's date isn't its week's, the florist's list shows it, and Undo gives it the week's.
- A round that isn't offered keeps its subscriptions, and florists can still sell it or switch anyone to it. A customer can't switch to it, even straight back. It's hidden in a week when its list is empty, even if that's because all its customers skip the week. They're still listed as paused.
- A customer's switch starts in the first week from which no cutoff has passed, on the new round or any that it leaves. A florist's starts in the first week in which neither delivery day has passed. Either starts after any marked week, so Undo returns that bouquet to its old round. A florist can bring a customer's switch forward by making it again.
- A switch keeps the run's rhythm and its own pauses, and replaces any switch that would have started as late or later, and any changed days from its start on. It's refused if its dates change between being shown and being confirmed.
- One coming bouquet can be changed to another round's day in its week. A customer needs both rounds' cutoffs to be ahead, and a florist both days. A customer may choose a round that's offered or the one that they're usually on that week, and a florist any.
- “Change day” offers only the days that would be accepted. It names each other day of the week with the first reason that applies: the day has passed, its cutoff has, it's closed, or it's inside a trip. A customer isn't shown a round that they may never choose.
- A change of day is refused if its round is closed, if it's inside a trip and the week wasn't resumed, or if its date has changed since it was listed. A week that's paused or closed has no bouquet to change.
- A changed day belongs to its week, and outlasts a pause, a closure, a refund or a reschedule. So a bouquet that's later pushed or renewed into that week comes on the changed day. Choosing the usual day takes it back. It's shown as changed, with its weekday, on the subscription's page and the florist's list.
- A week that a late renewal or a miss passed over stays passed over, even if a change of day puts its cutoff ahead again.
- If a run's cutoff for one week is later than its cutoff for the next, the earlier time holds for both.
- The list of subscriptions shows the round that each was last sold or switched to, even before the switch starts. So does a subscription's page, and a changed day alters neither.
- A closure or a reopening is for every round, including any added later, or for chosen ones. It leaves alone any round whose day has passed, and is refused if that leaves nothing in any of its weeks. A subscription's page lists just the closures of its own round.
- A week that's closed for every round, and then reopened for some, stays closed for a round that's added later, for as long as any of the shop's rounds is still closed in it.
- With several rounds, the closures calendar and its dialogs name a week by its first and last delivery days, counting even a round that isn't offered and has no bouquet. The list of planned closures gives just the days that are closed.
- A pause for a trip covers every delivery day in it, even one that's closed, off the run's rhythm or past its end. So it still holds if the shop reopens, or the run is renewed or rescheduled.
- A trip is listed by its own dates until its last day is over. It needn't have a delivery day in it. Entering the same dates again replaces it.
- The limit of 20 trips binds a florist too, and the trip's preview already gives the refusal. A subscription that has more from an earlier release keeps them, and can replace or cancel any, but adds none until fewer than 20 aren't over.
- When a week's delivery day changes, by new settings or a switch, a trip pauses each week whose new day is in it, whatever the cutoff. It frees a week whose new day isn't, unless that's paused on its own or by another trip. A week stays as it is if it's marked, if its new day has passed, or if someone resumed it after the trip was entered.
- A trip takes over a coming week that it had to leave alone, because that was marked or past its cutoff, at the moment that it's free for a bouquet or its cutoff is ahead again. It also does if a florist's closure, pause or trip would push a bouquet there. A bouquet that an earlier release put inside a trip stays there.
- A pause with no trip behind it stays in its week, including any that was saved before trips kept their dates. It isn't listed separately while a trip pauses that week too.
- Resuming a week ends every pause of it, whether its own or a trip's. It counts as resumed for every trip entered so far, even one that wasn't pausing it.
- Canceling a trip frees its weeks, unless they're paused on their own or by another trip. A week that it's too late to resume stays paused, on its own.
- Nothing can be paused, closed or started more than five years ahead.
- A sale is for 1 to 104 bouquets, and can't start on a day that has passed. For a customer who is partway through a run, record what's left.
- A sale to a new email address mails an invitation. If mail isn't set up yet, the sale is saved and the invitation waits. A sale with no address is managed by the florist alone.
- While a customer has yet to accept, the subscription's page tells florists so, and whether the invitation is waiting for mail. Its “Invite again” is refused without mail or for a disabled account, and only an admin can use it for someone who was invited as staff.
- “Forgot your password?” invites a customer who has yet to accept afresh, with a link that lasts a week and ends the earlier one. It does so at most once in ten minutes, not counting a florist's invitations. It goes by the account's role at the time, so an invitation to be a florist or an admin lapses after a week. It mails no disabled account, and gives every address the same reply.
- On the sale form, picking a suggestion fills in its email, in place of any that was there. Any change to the name then clears it, unless the florist has edited it since. A suggestion says “No subscription” if its account has none, not even one that has ended.
- In the florist's list, a subscription is “Paused” if its next turn is. “Running out” comes before that.
- A missed bouquet goes to the end of its run. If that has passed, it goes to the run's first turn whose cutoff hasn't.
- A florist can take back a mark, except a miss whose week is no longer free, or whose run has no later bouquet to move back. Taking back a miss moves the run's last bouquet to that week, even after a renewal, when the miss may already have been made up or refunded.
- If a delivered bouquet can't go back to its own week, as after a closure or a reschedule or inside a trip, Undo asks first, naming its new date and saying that this can't be reversed. So does Undo of a miss whose week a trip takes over, which leaves that bouquet at the end. It's refused if that date changes before they confirm. Every other Undo is one click.
- Closing a week leaves alone any bouquet that was already delivered in it.
- A week's count is its scheduled and delivered bouquets. The forecast shows a week as closed only if every round is, and names it by the day of its first round that's offered or has a bouquet.
- A round's unmarked bouquets are asked about once its own day is over. The florist's first screen moves on after the week's last round that's shown, or its last round if none is.
- Marking is refused if a bouquet has moved to another round since the list was shown.
- A renewal adds to the end of the run. If that has ended, it starts again at its first turn whose cutoff hasn't passed.
- There's no cap on renewals, and no rate limit on an account's calls.
- A refund comes off the end, and can take today's bouquet. One that would reach an unmarked bouquet whose day has passed is refused whole, naming the earliest to mark. Its dialog counts those apart, but the “To come” figures and the renewal dialog include them. Refunding all that's left cancels the subscription. No amounts of money are kept.
- A run that has ended stays on the “Running out” screen for eight weeks.
- Only a florist can change a run's rhythm or start week, and only once its past bouquets are marked. Its pauses stay.
- Changing a subscription's email address moves it to that account.
- A subscriber's invitation can't be withdrawn. Disabling their account doesn't stop their bouquets.
- A trip can't begin on a day that has passed. It may begin in a week past its cutoff only if that week has no bouquet. The pause then leaves that week out until it's freed, and the customer is told so.
- The florist's screens offer the next 52 weeks for a closure or a start. Customers see a closure's reason and a payment's note.
- Reopening a week brings its bouquets back, even after its cutoff, except for customers who had paused it or are on a trip.
- When a reopening, new settings or a florist's switch or change of day puts a bouquet on a day when a subscription had none, its customer is mailed once. The mail gives the first such day and the run's new end, and says until when they can pause that day or, past its cutoff, to contact the shop. Someone with several subscriptions gets one mail for them all. A customer's own switch or change of day mails nobody.
- The florist who made that change is shown the name on each subscription that couldn't be mailed, because it has no email address or mail isn't set up. No mail is kept for them.
- A mail that fails is tried again, and never holds up or undoes the change. It says what's true when it's sent, and is dropped once none of its new days has a bouquet to come, or the subscription is no longer that customer's.
