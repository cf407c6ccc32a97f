# Reviews

## January 8, 2027: after “Change day” (05c9ef2)
**No bug found.**

What was tried:
- **The built server, with seven rounds:** about 4,000 calls with extreme weeks, dates and rounds; odd names and addresses; a stranger, a visitor, a repeat, and a florist reaching for an admin's account. Four people made 2,000 changes at once, and the server was then killed. Nothing panicked or was lost, and a year's lists and counts matched the customers' dates.
- **Mail:** a relay that refuses 1 or 12 addresses holds up nobody else's.
- **No limit on calls:** after one customer saved 10,000 five-year trips, no request that was timed took a second.
- **Scenes:** a changed day meeting a pause, a refund, a miss, Undo, a switch, a trip, a closure and new settings; both sides of a cutoff; a lost reply; dialogs left open over midnight, on a slow network or during someone else's change; two florists adding a round.
- **Chromium, 360 pixels wide:** a customer's dates, the week's list, and the closures calendar and its dialog.

Data from an earlier release wasn't tried.

### For the owner to decide
Each of these was seen, follows NOTES.md, and could hurt someone. They start in the ticket's shop on Monday, March 1.

1. **A changed day that nobody can see still applies.** Ann pauses March 12, changes April 2 to March 30, and resumes March 12. Her page now shows no change, and has no way to take it back. The florist closes the week of March 19, and her last bouquet comes on Tuesday, March 30, with no mail. The ticket says that one pushed to the end comes on the usual day. This is the first open question in NOTES.md.
   - It can also cost a week. She changes March 12 to March 9, and is refunded three. Renewed on March 8, she starts on March 19, though March 12's cutoff is still ahead.
2. **Resuming a week lifts every trip from all of its days.** Ann is away March 17 to 21. To get that week's bouquet on March 16, she has to resume March 19 and then change its day. If Tuesdays then move to Wednesday, it comes on March 17, while she's away. She is mailed.
   - Or she's away March 15 to 17, pauses March 19 by mistake, and resumes it. A switch to Tuesdays then gives her March 16.
3. **Undo of an old miss takes a renewed bouquet, in one click.** Ann's only bouquet is missed on March 5 and made up on March 12. She renews for March 19 and 26. Undo on the miss doesn't ask, and leaves her March 5, which has passed, and March 19.
4. **A changed day can't be taken back once its round is closed.** Ann changes March 19 to March 16, and the florist closes that Tuesday. Friday is open, but not even a florist can put her back on it without reopening Tuesday or switching her run. Her bouquet goes to April 2, and she isn't mailed.
5. **Some new days reach nobody.** If the relay refuses a customer's address, the florist isn't told. A reschedule mails nobody, even one on March 4 that brings a bouquet from April 2 to March 5.
6. **Changing next week's day can bring this week's cutoff forward.** Say that Fridays close on Thursday at 6 PM, and Mondays on Wednesday at noon. Ann changes March 12 to March 8, and the dialog says that no other date changes. On Wednesday afternoon she can't pause March 5, while the florist's list says that customers can until Thursday. Her own page does show the earlier time.
7. **A week that's closed for every round can get a bouquet.** Bo is away March 1 to 2. On March 3 the florist closes three weeks for every round, which skips the Tuesday that has passed, and then moves Tuesdays to Thursday. Bo is due on March 4.
   - Before that move, Planned lists the one closure as two, “Fridays only” and “Tuesdays only”.

## January 8, 2027: a second look, where the first didn't (d5a1512)
**One bug found.**

### One customer can stop the whole shop from closing a week or saving its settings
It takes a script, a subscription and about a minute, and nobody would do it by accident. It was seen on the built server, from an empty shop with the default settings.

**The input:**
1. The florist sells Ann 12 weekly bouquets from this week, and marks the first delivered.
2. Signed in as Ann, call `pauses/add_trip` with 8,000 different trips. Trip n, counting from 0, begins in 30 + n % 1500 days, and ends n / 1500 days after that, rounded down.
3. As Ann, call `pauses/pause` and then `pauses/resume`, both for the 260 weeks from next week on. Every call so far is accepted.
4. The florist closes next week, reopens it, or changes the shop's name.

**The right answer:** step 4 is saved, even if some of Ann's calls have to be refused. NOTES.md says that a customer can change their own subscription and nothing else. It allows any number of calls, but no owner would want those to lock the florists out for good.

**What the program did:** it refused all three with 413, “this needs more than a request's memory limit of 268435456 bytes: nothing was saved, so ask for less at once”. That doesn't say whose subscription is in the way.
- I found no way back in the app. Restarting the server and disabling Ann's account don't help. Renewing or refunding her, canceling one of her trips, removing her email address and undoing her delivery all get the same 413. Her subscription can only be deleted if it has had no delivery.
- If her bouquet isn't marked in step 1, marking the whole round delivered gets 413 too. Another customer can still be marked alone, and the week's list still opens.
- The number matters. 7,500 trips do it too, 7,000 don't, and with 9,000 Ann's own resumption is refused. With 25,000 she does it by resuming 96 weeks, 32 at a time.

### What else was tried
- **Data from each of the three earlier releases** (15e1f92, e79b39a, 6a58113), upgraded at once or by stages, after a stop or a kill. In 36 shops of drawn changes, no date, count, payment, trip, closure, setting or account differed. They ran on the real clock, so none had a history of more than a week.
- **The data folder:** a journal that's cut short, altered or missing, a link, a missing disk, a second server, and a new or taken ADMIN_EMAIL. Damage stops the start, except that a cut near the journal's end loses the last changes, and the log says so.
- **Mail:** an invitation that waits 40 days for mail to be set up, a relay that's down, and nine kinds of refusal.
- **Chromium on the built server:** printing, double clicks, the sale and trip forms by keyboard, a reload or a sign-out in the middle of a form, five languages and time zones for the browser, and 2,000 customers. Each time zone that it names is one that the shop offers.

Backups weren't tried, since this copy of Stet lacks the tool that `stet deploy docker` needs. `stet release` passed, though its `--verify` lacks a tool too.

### For the owner to decide
Each of these was seen. The dates start from Monday, March 1, with one round on Fridays.

1. **An invitation can be lost without the florist knowing.** With no mail, the florist is told that Ann's “will be sent once mail works”. Mail is then set up, but the relay is down for four days, and it's never sent. The warning has gone by then. An invitation is also dropped at the first try if the relay answers “550 relay not permitted”.
   - Once an invitation is a week old, lost or just unread, Ann can't get in by herself. “Forgot your password?” sends nothing, and “Create an account” is refused. A renewal or a new sale doesn't invite her again. Only “Invite again” under People does.
2. **A refund takes bouquets whose day has passed, if nobody has marked them.** Ann has four from March 5, and the first two go out unmarked. On March 13 the refund dialog says “They have 4 bouquets to come”, and accepts a refund of four. The florist is no longer asked about those two, and a renewal doesn't bring their weeks back. A reschedule is refused in the same state.
3. **A trip doesn't cover the customer's next subscription.** Ann's run ends on March 12, and she enters a trip for March 17 to 28. If the florist records her next payment as a new subscription, and not a renewal, it delivers to the same address on March 19 and 26.
4. **The sale form can suggest a stranger's account.** Anyone can join under the name “Ann Smith”, and is then offered when the florist types that name, with their email address beside it. Picking someone fills in their email, which stays if the name is typed over. Whoever has that email sees where the flowers go and when the customer is away.
