# Notes

## Open questions
Each says what the app does for now.

- **Should a trip take over a week that it had to leave alone, once that week is free?** It doesn't, so a bouquet can still land inside a trip in two ways. Undo returns one to a week that was marked when the delivery day moved into the trip. And if a trip was entered after an empty week's cutoff, reopening that week or moving the cutoff can fill it, though that customer is warned and then mailed. The alternative is to pause the week at that moment.

## Rules that must always hold
Who may see and do what:
- A **visitor** can only sign in or make an account.
- A **customer** sees only their own subscriptions. They can pause and resume their own weeks, enter and cancel their own trips, and change where their flowers go. They can change nothing else.
- A **florist** sees every subscription. Only a florist records payments and refunds, marks bouquets, closes weeks and changes the shop's settings.
- An **admin** is a florist who also gives out roles.

Bouquets:
- Delivered and scheduled bouquets always add up to the number bought, however pauses, trips, closures and changes of day overlap.
- The number bought is what was paid for, less what was refunded. A delivered bouquet can't be refunded.
- No bouquet is scheduled in a week that's paused or closed, and a subscription never gets two in one week.
- Nobody waits longer than they have to: a run takes every free week of its rhythm until it's used up.
- A customer can't pause or resume a week whose cutoff has passed, even by entering or canceling a trip, so nothing that they do changes that week's count.
- A new delivery day never puts a bouquet inside a saved trip, except in a week that someone resumed.
- Only a scheduled bouquet can be marked delivered or missed, only once, and not before its week begins.
- A bouquet that's added or made up never lands on a day that has passed.
- New settings never move a bouquet into the past or out of it. If they would, they're refused until that bouquet is marked or moved.
- New settings never change the date of a bouquet that's delivered or missed, of an unmarked one whose day has passed, or of a week before the current one.
- A renewal, a delivery or a miss never moves a run's other dates.
- A week whose delivery day has passed can't be closed or reopened.
- A subscription with a bouquet marked delivered can't be deleted.

## Other rules that a user would notice
- A week runs from Monday to Sunday. The shop has one delivery day and one cutoff a week, which go by its time zone.
- The cutoff doesn't bind a florist, who can pause or resume a week up to its delivery day. Nor does it cover a customer's address, which they can change even after the week's list is printed.
- A run keeps its rhythm, so an every-other-week bouquet that's skipped comes two weeks later.
- A bouquet that nobody marks stays scheduled on its day, and the florist is asked until they mark it delivered or missed.
- Until a florist saves the settings, flowers go out on Fridays, and changes close on Tuesday at 6 PM UTC.
- New settings apply at once, so a later cutoff can reopen a week. Every bouquet that's still ahead takes the new delivery day of its week.
- The current week keeps its date only if both its old day and its new one have passed. If a marked bouquet's date isn't its week's, the florist's list shows it, and Undo gives it the week's.
- A pause for a trip covers every delivery day in it, even one that's closed, off the run's rhythm or past its end. So it still holds if the shop reopens, or the run is renewed or rescheduled.
- A trip is listed by its own dates until its last day is over. It needn't have a delivery day in it. Entering the same dates again replaces it.
- When the delivery day changes, a trip pauses each week whose new day is in it, whatever the cutoff. It frees a week whose new day isn't, unless that's paused on its own or by another trip. A week stays as it is if it's marked, if its new day has passed, or if someone resumed it after the trip was entered.
- A pause with no trip behind it stays in its week, including any that was saved before trips kept their dates. It isn't listed separately while a trip pauses that week too.
- Resuming a week ends every pause of it, whether its own or a trip's. It counts as resumed for every trip entered so far, even one that wasn't pausing it.
- Canceling a trip frees its weeks, unless they're paused on their own or by another trip. A week that it's too late to resume stays paused, on its own.
- Nothing can be paused, closed or started more than five years ahead.
- A sale is for 1 to 104 bouquets, and can't start on a day that has passed. For a customer who is partway through a run, record what's left.
- A sale to a new email address mails an invitation. If mail isn't set up yet, the sale is saved and the invitation waits. While there's no mail, the subscription's page tells florists so, for any customer who has yet to accept. A sale with no address is managed by the florist alone.
- In the florist's list, a subscription is “Paused” if its next turn is. “Running out” comes before that.
- A missed bouquet goes to the end of its run. If that has passed, it goes to the run's first turn whose cutoff hasn't.
- A florist can take back a mark, except a miss whose week is no longer free, or whose run has no later bouquet to move back. Taking back a miss moves the run's last bouquet to that week, even after a renewal, when the miss may already have been made up or refunded.
- If a delivered bouquet can't go back to its own week, as after a closure or a reschedule, Undo asks first, naming its new date and saying that this can't be reversed. It's refused if that date changes before they confirm. Every other Undo is one click.
- Closing a week leaves alone any bouquet that was already delivered in it.
- A week's count is its scheduled and delivered bouquets. The florist's first screen moves on to the next week once delivery day is over.
- A renewal adds to the end of the run. If that has ended, it starts again at its first turn whose cutoff hasn't passed.
- There's no cap on renewals, and no rate limit on an account's calls.
- A refund comes off the end. Refunding all that's left cancels the subscription. No amounts of money are kept.
- A run that has ended stays on the “Running out” screen for eight weeks.
- Only a florist can change a run's rhythm or start week, and only once its past bouquets are marked. Its pauses stay.
- Changing a subscription's email address moves it to that account.
- A subscriber's invitation can't be withdrawn. Disabling their account doesn't stop their bouquets.
- A trip can't begin on a day that has passed. It may begin in a week past its cutoff only if that week has no bouquet. The pause then leaves that week out, and the customer is told so.
- The florist's screens offer the next 52 weeks for a closure or a start. Customers see a closure's reason and a payment's note.
- Reopening a week brings its bouquets back, even after its cutoff, except for customers who had paused it.
- When reopening weeks or saving settings puts a bouquet on a day when a subscription had none, its customer is mailed once. The mail gives the first such day and the run's new end, and says until when they can pause that day or, past its cutoff, to contact the shop. Someone with several subscriptions gets one mail for them all.
- The florist who made that change is shown the name on each subscription that couldn't be mailed, because it has no email address or mail isn't set up. No mail is kept for them.
- A mail that fails is tried again, and never holds up or undoes the change. It says what's true when it's sent, and is dropped once none of its new days has a bouquet to come, or the subscription is no longer that customer's.
