# Reviews

## January 8, 2027: after “Change day” (05c9ef2)
**No bug found.**

What was tried:
- **The built server, with seven rounds:** about 4,000 calls with extreme weeks, dates and rounds; odd names and addresses; a stranger, a visitor, a repeat, and a florist reaching for an admin's account. Four people made 2,000 changes at once, and the server was then killed. Nothing panicked or was lost, and a year's lists and counts matched the customers' dates.
- **Mail:** a relay that refuses 1 or 12 addresses holds up nobody else's.
- **No limit on calls:** after one customer saved 10,000 five-year trips, no request that was timed took a second.
- **Scenes:** a changed day meeting a pause, a refund, a miss, Undo, a switch, a trip, a closure and new settings; both sides of a cutoff; a lost reply; dialogs left open over midnight, on a slow network or during someone else's change; two florists adding a round.
- **Chromium, 360 pixels wide:** a customer's dates, the week's list, and the closures calendar and its dialog.

Data from an earlier release wasn't tried.

### For the owner to decide
Each of these was seen, follows NOTES.md, and could hurt someone. They start in the ticket's shop on Monday, March 1.

1. **A changed day that nobody can see still applies.** Ann pauses March 12, changes April 2 to March 30, and resumes March 12. Her page now shows no change, and has no way to take it back. The florist closes the week of March 19, and her last bouquet comes on Tuesday, March 30, with no mail. The ticket says that one pushed to the end comes on the usual day. This is the first open question in NOTES.md.
   - It can also cost a week. She changes March 12 to March 9, and is refunded three. Renewed on March 8, she starts on March 19, though March 12's cutoff is still ahead.
2. **Resuming a week lifts every trip from all of its days.** Ann is away March 17 to 21. To get that week's bouquet on March 16, she has to resume March 19 and then change its day. If Tuesdays then move to Wednesday, it comes on March 17, while she's away. She is mailed.
   - Or she's away March 15 to 17, pauses March 19 by mistake, and resumes it. A switch to Tuesdays then gives her March 16.
3. **Undo of an old miss takes a renewed bouquet, in one click.** Ann's only bouquet is missed on March 5 and made up on March 12. She renews for March 19 and 26. Undo on the miss doesn't ask, and leaves her March 5, which has passed, and March 19.
4. **A changed day can't be taken back once its round is closed.** Ann changes March 19 to March 16, and the florist closes that Tuesday. Friday is open, but not even a florist can put her back on it without reopening Tuesday or switching her run. Her bouquet goes to April 2, and she isn't mailed.
5. **Some new days reach nobody.** If the relay refuses a customer's address, the florist isn't told. A reschedule mails nobody, even one on March 4 that brings a bouquet from April 2 to March 5.
6. **Changing next week's day can bring this week's cutoff forward.** Say that Fridays close on Thursday at 6 PM, and Mondays on Wednesday at noon. Ann changes March 12 to March 8, and the dialog says that no other date changes. On Wednesday afternoon she can't pause March 5, while the florist's list says that customers can until Thursday. Her own page does show the earlier time.
7. **A week that's closed for every round can get a bouquet.** Bo is away March 1 to 2. On March 3 the florist closes three weeks for every round, which skips the Tuesday that has passed, and then moves Tuesdays to Thursday. Bo is due on March 4.
   - Before that move, Planned lists the one closure as two, “Fridays only” and “Tuesdays only”.
