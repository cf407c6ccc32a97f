# Notes

## Open questions
None.

## Rules that must always hold
- A **visitor** can only sign in or make an account, and only someone who can read an address's mail can choose its first password.
- A **customer** sees only their own subscriptions, and changes only their pauses, trips, rounds and delivery details. They can't pause or resume a week after its cutoff, even by a trip. Nothing that they do changes a round's count after its cutoff, or keeps a florist from working.
- Only a **florist** records payments, marks bouquets, closes weeks and changes the settings. Only an **admin** gives out roles.
- Delivered and scheduled bouquets add up to the number bought, which is what was paid for less what was refunded.
- A run takes every free week of its rhythm until it's used up. It never gets a bouquet in a paused or closed week, or two in one week.
- A shop has one to seven rounds, each on its own weekday, and none is ever deleted. In each week a subscription is on just one, which decides its day, its cutoff, its closures and whose list it's on. A week's total is the sum of its rounds' counts.
- Only a scheduled bouquet is marked, only once, and not before its week begins. A subscription with a delivery can't be deleted.
- The past stays as it was. No bouquet is added or made up on a day that has passed, and no round is closed or reopened after its day. No refund, switch, change of day or new settings takes or moves a bouquet that's marked or whose day has passed. Settings that would move one into or out of the past are refused.
- A renewal, a delivery, a miss or a change of day moves no other bouquet, and a switch moves none in an earlier week.
- No reopening, settings, reschedule, switch, change of day or Undo puts a bouquet on a coming day inside a trip, unless someone resumed that week.

## Other rules that a user would notice
These are the ones that SPEC.md and README.md don't give.

**Weeks and rounds**
- A week runs from Monday to Sunday, in the shop's time zone. A run keeps its rhythm, so a skipped every-other-week bouquet comes two weeks later.
- The cutoff doesn't bind a florist, who can change a week up to its delivery day. Nor does it cover a customer's address.
- New settings apply at once, so a later cutoff can reopen a week, and two rounds can swap days in one save. Earlier weeks keep their dates, and so does this one if both its old day and its new one have passed. A marked bouquet shows its own date until Undo gives it its week's.
- A round that isn't offered keeps its subscriptions, but only a florist can put anyone on it. The week's screen hides it while its list is empty, and the forecast passes over it while its count is 0, so a miss keeps it only on the first. A shop with one round is never asked to choose one.

**Sales, marks and refunds**
- A run can't start on a day that has passed. Only a florist can reschedule one, once its past bouquets are marked, and its pauses stay.
- A renewal or a missed bouquet goes to the end of the run, or to the first week of its rhythm whose cutoff is ahead if that's later. New settings or a florist's switch can give back a week that was set aside this way, but a change of day doesn't.
- A refund comes off the end, and can take today's bouquet. One that would reach a day that has passed is refused whole, naming the earliest bouquet to mark. Refunding all that's left cancels the subscription.
- A week's count is its scheduled and delivered bouquets. Marking is refused if a bouquet has moved to another round since the list was shown. A round's unmarked bouquets are asked about once its day is over, and the florist's first screen moves on after the last round that it shows, or the last of all if it shows none.
- Undo of a miss is refused if its week is no longer free, or the run has no later bouquet to move back. Undo only asks first if the bouquet can't go back to its own week, and is refused if the date that it named has since changed.
- A subscription is listed as “Paused” if its next week is, unless it's “Running out”. One that has ended stays on that screen for eight weeks.

**Trips and pauses**
- A trip pauses every delivery day in it, even one that's closed, off the run's rhythm or past its end. It needn't have any. It's listed until its last day is over, in place of the run's own pauses in those weeks, and entering the same dates again replaces it.
- A trip can't begin on a day that has passed, or cover a bouquet that it's too late to pause. It leaves alone a week that's marked or past its cutoff, tells the customer of any such empty week, and takes it over as soon as it's open again or could get a bouquet.
- When new settings or a switch move a coming, unmarked week's day into a trip or out of it, the trip's pause follows, whatever the cutoff. A week that was paused on its own stays paused, and one that was resumed since the trip was entered stays resumed.
- Canceling a trip frees its weeks, unless they're paused on their own or by another trip, or it's too late to resume them.
- The limit on trips binds florists too. A subscription that's over it from an earlier release can still replace or cancel any, and a bouquet that such a release put inside a trip stays there.

**Closures**
- A closure or a reopening is for chosen rounds, or for every round, and is refused if all of their days have passed. A week that was closed for every round is closed for any that's added later, as long as some round is still closed in it.
- Closing a week leaves a delivered bouquet alone. Reopening it brings the others back, even after the cutoff, unless they're paused.
- Customers see their own round's closures with the reasons, and each payment's note. The closures calendar names a week by the first and last days of all the rounds, offered or not, and the forecast only calls it closed if every round is.

**Switches and changed days**
- A switch starts after any marked week, in the first from which the user is in time for both rounds: by their cutoffs for a customer, and by their days for a florist. It keeps the run's rhythm and pauses, and replaces any switch or changed day from its start on. The subscription shows its new round at once.
- One coming bouquet can go on another round's day in its week, if the user is in time for both, and that day isn't closed or inside a trip. “Change day” gives the first reason against each other day: it has passed, its cutoff has, it's closed, or it's in a trip. A customer is only shown the offered rounds and their usual one, which takes the change back.
- A switch or a change of day is refused if its dates have changed since they were shown.

**Accounts and mail**
- A subscription belongs to the account with its email address, and moves if that's changed. One with no address is the florist's to manage. Disabling an account doesn't stop its bouquets, and any admin can demote or disable another.
- A new address is mailed an invitation, which waits while mail isn't set up, lasts a week, and can't be withdrawn from a subscriber. The subscription's page tells florists until it's accepted. “Invite again” needs mail and an account that isn't disabled, and only an admin can use it for staff.
- “Forgot your password?” gives every address the same reply, and mails no disabled account. It invites a waiting customer afresh, at most once in ten minutes apart from a florist's invitations, but doesn't extend an invitation to staff. A new link ends the earlier one.
- Picking a suggestion on the sale form replaces the email, and changing the name then clears that, unless it has been edited since. An account that has no subscription, not even an ended one, is labeled so.
- A customer gets one mail about a change's new days, for all their subscriptions. It gives the first such day, the run's new end, and until when they can pause. A mail that fails holds nothing up and is tried again. It says what's true when it's sent, and is dropped if that's no longer news for them.
- The florist is shown whom a change couldn't mail, for lack of an address or of mail settings. No mail is kept for them.
