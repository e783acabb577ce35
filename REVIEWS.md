# Reviews

## 2027-01-08, of 90a0a42

One bug, and eight questions for the owner. Counts are written as sheets/towels. Unless a case says otherwise, a full load is 40/60, the shelf has 500/500, rounds are at 7:00 and 15:00, and the margin is 8 hours.

**What I tried,** in Chromium unless it says otherwise:

- Double clicks and double taps, odd numbers and ward names, counts of 999,999, shortcuts over an open form, and two other time zones.
- Two tabs on the same cart or ward, a full storage, a save that's cut short, damaged backups, and restoring a backup and undoing that.
- 100 wards and 1,000 carts with a full journal, where no step took over a second, and 3,000 hours of the sample.
- 1,400 random steps through the forms, with these checked after each: the sums balance, no soiled cart skips washing, the suggestion is for the top ward and starts the round, and no cart in repair is suggested or on the round. None broke.
- Through the rules alone: three weeks of following each round on 30 simulated wards, and the limits that README.md names.

### Bug

**1. A double click on Repair leaves the broken cart in use.**

- **Input.** In My hospital, add one ward with a guess of 24/24, one cart, some linen and a round time. Under Stock, double-click Repair. It happens with clicks 60 to 300 ms apart, and with a double tap at 390 pixels.
- **Right answer.** Cart 1 is in repair, and is neither suggested nor on the round. The person only asked for a repair, and keeping a broken cart off the round is what repairs are for. A double click on Retire, Deliver or a round time's remove button acts once.
- **What it did.** The journal has both "sent for repair" and "repaired". Cart 1 is back in the clean store with its wait at 0m, the board says "Send cart 1", and the round lists it. Two success notices show, and one of them says "Cart 1 is in repair."
- **The other way round too.** Double-click Repaired on a cart that has been away for three days. It stays in repair, and its time away goes from 3d to 0m.

### For the owner to decide

README.md allows each of these, or doesn't say, but each could hurt a user. The worst comes first.

1. **Should a ward that uses its newest cart first go without sheets, unwarned?** Alder uses a steady 24/24 a day, its guess is right, and every round is followed.
   - The rounds deliver cart 1 on Monday at 15:00 and cart 2 on Tuesday at 15:00. The ward turns to cart 2.
   - On Wednesday at 7:00 the round collects cart 1, with 16/36 unused. The page then takes the use to be 14 a day, and shows 40 sheets and "2d 18h left". Alder really has 24, which last a day.
   - Alder runs out on Thursday at 7:00, and is next served on Friday at 15:00, **32 hours later.** Each round in between says "There's nothing to do. Every ward lasts until the cover time." No count is asked for, since cart 1 wasn't used up.
2. **Should a count of 0 show that a ward uses an item that it was guessed not to?** Give Alder a guess of 0/5, deliver 40/60, and count 0/50 two days later. It shows "10d left" beside "About 0 sheets", and the round has nothing for it. A simulated ward that really used 24/5 was short for 400 of about 500 hours, though every listed count was made. One with a guess of 0/0 never got a second cart.
3. **Should a count of a ward be closed when another tab delivers there?** Type 2/2 into Alder's count, deliver 40/60 to Alder in another tab, and then press Record. Alder shows "2h left" and 2 sheets, with the full cart on it. A count of a cart or the shelf is closed in the like case.
4. **Should a restore warn of carts that have been on a ward since?** Take a backup, deliver cart 1, and restore the backup. Cart 1 is in the clean store unwashed, and is suggested. The question is only "Replace your hospital with this backup?", while Undo of that delivery warns about washing. The replaced hospital is also gone for good after one look at the sample, which clears Undo.
5. **Should a ward that needs a count stand out more?** Skipping the Count list can starve even a steady ward with a true guess. One that used 60/2 a day came to be taken for 40/2, and was short for 146 of about 500 hours. With the counts it was never short.
6. **Should the ring be usable in a large hospital?** With 20 wards and 50 carts, a card is 11 by 7 pixels on a phone that's 390 wide. With 40 wards and 200 carts, the cards can't be read on a laptop, and every ward's label is "Wa…". A cart can only be washed or put away from its card.
7. **Should renaming a ward undo another tab's new guess?** Open Edit on Alder (24/24), set its guess to 200/200 in another tab, and then save a new name in the first. The guess is 24/24 again, and nothing says so.
8. **Should a forecast forget a count that leaves the journal?** Deliver 40/60 to Alder (24/24), and count 0/0 two hours later. If 3,000 entries follow while that cart is still there, the count is forgotten, and Alder is taken to have the cart's linen again. I forced this within an hour, and it went from out to 37 hours left. It would be rare in real use.

Two limits that the owner has already accepted still do harm. After a delivery that's dated a week ahead, a ward shows "8d 15h left" beside "About 0 sheets", and is left off the round. An empty cart that's collected after three days, with no count of 0, makes a ward that uses 96/96 seem to use 24/24.
