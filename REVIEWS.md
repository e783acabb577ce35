# Reviews

## 2027-01-08, of 90a0a42

One bug, and eight questions for the owner. Counts are written as sheets/towels. Unless a case says otherwise, a full load is 40/60, the shelf has 500/500, rounds are at 7:00 and 15:00, and the margin is 8 hours.

**What I tried,** in Chromium unless it says otherwise:

- Double clicks and double taps, odd numbers and ward names, counts of 999,999, shortcuts over an open form, and two other time zones.
- Two tabs on the same cart or ward, a full storage, a save that's cut short, damaged backups, and restoring a backup and undoing that.
- 100 wards and 1,000 carts with a full journal, where no step took over a second, and 3,000 hours of the sample.
- 1,400 random steps through the forms, with these checked after each: the sums balance, no soiled cart skips washing, the suggestion is for the top ward and starts the round, and no cart in repair is suggested or on the round. None broke.
- Through the rules alone: three weeks of following each round on 30 simulated wards, and the limits that README.md names.

### Bug

**1. A double click on Repair leaves the broken cart in use.**

- **Input.** In My hospital, add one ward with a guess of 24/24, one cart, some linen and a round time. Under Stock, double-click Repair. It happens with clicks 60 to 300 ms apart, and with a double tap at 390 pixels.
- **Right answer.** Cart 1 is in repair, and is neither suggested nor on the round. The person only asked for a repair, and keeping a broken cart off the round is what repairs are for. A double click on Retire, Deliver or a round time's remove button acts once.
- **What it did.** The journal has both "sent for repair" and "repaired". Cart 1 is back in the clean store with its wait at 0m, the board says "Send cart 1", and the round lists it. Two success notices show, and one of them says "Cart 1 is in repair."
- **The other way round too.** Double-click Repaired on a cart that has been away for three days. It stays in repair, and its time away goes from 3d to 0m.

### For the owner to decide

README.md allows each of these, or doesn't say, but each could hurt a user. The worst comes first.

1. **Should a ward that uses its newest cart first go without sheets, unwarned?** Alder uses a steady 24/24 a day, its guess is right, and every round is followed.
   - The rounds deliver cart 1 on Monday at 15:00 and cart 2 on Tuesday at 15:00. The ward turns to cart 2.
   - On Wednesday at 7:00 the round collects cart 1, with 16/36 unused. The page then takes the use to be 14 a day, and shows 40 sheets and "2d 18h left". Alder really has 24, which last a day.
   - Alder runs out on Thursday at 7:00, and is next served on Friday at 15:00, **32 hours later.** Each round in between says "There's nothing to do. Every ward lasts until the cover time." No count is asked for, since cart 1 wasn't used up.
2. **Should a count of 0 show that a ward uses an item that it was guessed not to?** Give Alder a guess of 0/5, deliver 40/60, and count 0/50 two days later. It shows "10d left" beside "About 0 sheets", and the round has nothing for it. A simulated ward that really used 24/5 was short for 400 of about 500 hours, though every listed count was made. One with a guess of 0/0 never got a second cart.
3. **Should a count of a ward be closed when another tab delivers there?** Type 2/2 into Alder's count, deliver 40/60 to Alder in another tab, and then press Record. Alder shows "2h left" and 2 sheets, with the full cart on it. A count of a cart or the shelf is closed in the like case.
4. **Should a restore warn of carts that have been on a ward since?** Take a backup, deliver cart 1, and restore the backup. Cart 1 is in the clean store unwashed, and is suggested. The question is only "Replace your hospital with this backup?", while Undo of that delivery warns about washing. The replaced hospital is also gone for good after one look at the sample, which clears Undo.
5. **Should a ward that needs a count stand out more?** Skipping the Count list can starve even a steady ward with a true guess. One that used 60/2 a day came to be taken for 40/2, and was short for 146 of about 500 hours. With the counts it was never short.
6. **Should the ring be usable in a large hospital?** With 20 wards and 50 carts, a card is 11 by 7 pixels on a phone that's 390 wide. With 40 wards and 200 carts, the cards can't be read on a laptop, and every ward's label is "Wa…". A cart can only be washed or put away from its card.
7. **Should renaming a ward undo another tab's new guess?** Open Edit on Alder (24/24), set its guess to 200/200 in another tab, and then save a new name in the first. The guess is 24/24 again, and nothing says so.
8. **Should a forecast forget a count that leaves the journal?** Deliver 40/60 to Alder (24/24), and count 0/0 two hours later. If 3,000 entries follow while that cart is still there, the count is forgotten, and Alder is taken to have the cart's linen again. I forced this within an hour, and it went from out to 37 hours left. It would be rare in real use.

Two limits that the owner has already accepted still do harm. After a delivery that's dated a week ahead, a ward shows "8d 15h left" beside "About 0 sheets", and is left off the round. An empty cart that's collected after three days, with no count of 0, makes a ward that uses 96/96 seem to use 24/24.

## 2027-01-08, of bab5c29

A second review of the same code, which looked where the first didn't. Two new bugs, and eight new questions. The double click on Repair is still there. The cases are written as above, and start on Monday at 15:00.

**What I tried,** in Chromium unless it says otherwise:

- Storage that's blocked or full, a browser that's killed just after a delivery, Back to a page that another tab has changed, and a reload after the clock is put back.
- Choosing the same backup twice, the three older backups, and a delivery form whose ward another tab reranks or removes.
- Dragging by mouse and by touch, on a scrolled page and with a key pressed on the way. A held Enter, shortcuts in the search box, and leaving the sample while it runs.
- Numbers typed in German, French and Arabic browsers, sorting Stock, Losses and Carts needed, the journal's search and its CSV, dark mode, and a round of 917 deliveries.
- Ten days of following every round through the forms, beside a tally of what the ward really had. Through the rules alone, the same for two to eight weeks on about 70 hospitals of 3 to 100 wards, to see whether Carts needed gives enough.

### Bugs

**1. Once the warning of a failed save is dismissed, later work is lost with no warning.**

- **Input.** In My hospital, with the site's storage full, deliver cart 1. Press Dismiss on "Your changes couldn't be saved on this device." Deliver carts 2, 3 and 4 over the next minute or two, and reload.
- **Right answer.** Each delivery that isn't saved says so, or a warning stays for as long as there's unsaved work. The message that was dismissed was about earlier changes, and the browser has the only copy.
- **What it did.** It said only "Cart 2 delivered.", and the same for 3 and 4. The reload didn't ask. All four carts were then back in the clean store, unwashed.
- **With site data blocked** in Chromium's settings, open My hospital and add Alder, dismissing the warning each time. Then add Birch, and the page says just "Birch saved." After a reload the hospital is empty.

**2. In a very large hospital no circuit is ever timed, and Carts needed says to give up carts that are in use.**

- **Input.** 80 wards each use 96/96 a day, with 1,000 carts and plenty of linen. A cart spends 2 hours at soiled pickup and 70 in washing. Follow every round for two weeks. I did that through `Hospital.apply`, and restored the result in the page.
- **Right answer.** README.md takes the median of the last 15 circuits, and 36 hours only "until one has been timed". Here 2,020 circuits have been finished, of nearly four days each, and 760 carts are out of the store. Three such wards are told that they need 36 carts, which would be 960 for 80.
- **What it did.** "The wards need 320 carts. You have 1000, so you can spare 680." Beside that is "No circuit is timed yet. Until a cart has been all the way round, one is taken to last 1d 12h."
- **How large it has to be.** Through the rules alone, 60 such wards are told 600 carts, and 70 are told 280. With 46 hours in washing, 80 wards are timed and 100 aren't.

### For the owner to decide

README.md allows each of these, or doesn't say, but each could hurt a user. The worst comes first.

1. **Should Carts needed call two carts "just right" for a ward that's out of sheets 14 hours a day?** Alder uses a steady 96/96, its guess is right, and it uses its oldest cart first. There are two carts, which spend 2 hours at soiled pickup and 10 in washing. Every line of every round is followed, with the counts.
   - At first the page says that the wards need 5. From the eighth day it says "You have 2, which is just right", and that Alder uses 44 sheets a day. Alder had no sheets for **132 of 240 hours.**
   - The counts don't help. They come after the delivery, so none is 0. The 15:00 round does list Alder as short, but the 7:00 round says "No ward is short."
   - Through the rules alone, three such wards are told that 6 carts are right if they have 6, 9 if they have 9, and 12 if they have 12. They go short with each of those, and not with 15.
2. **Should a ward that uses its own linen first be left with none, unwarned?** This could happen on any ward's first days. Count Alder (24/24, a true guess) at 20/20, and deliver cart 1 as the round says. The ward uses its 20/20 before it starts on the cart.
   - On Wednesday at 7:00 the round collects cart 1, with 20/40 unused. That's **all the linen that Alder has.**
   - The page shows 20/20 and "1d 16h left", and asks for no count. The next three plans say "Every ward lasts until the cover time", and the next delivery is 32 hours later. This is like the first review's question 1, but needs only one cart.
3. **Should a ward's last cart stay for its towels while the ward has no sheets?** Alder uses 40/5. Deliver cart 1, and send the only other cart for repair. From Tuesday the round lists Alder as short for want of a clean cart, and says "Nothing to collect". It still says so ten days later, though washing cart 1 would end the shortage.
4. **Should a round send scarce sheets to a ward that only lacks towels?** The shelf has 80/500. Birch (10/120) is counted at 10/0, and Alder (24/24) at 13/24. The round sends Birch two full carts, with eight days of sheets that it doesn't yet need. Alder is short from 4:00 because "the store has no sheets left", and 11 sheets would have covered it.
5. **Should a ward's count say that it includes the carts?** The form says only "Clean on the ward", while the shelf's says "Leave out what's on carts". Deliver cart 1 to Alder, and count its empty cupboard as 0/0. Alder is "Out now", and the round delivers cart 2 and collects the full cart 1.
6. **Should there be a way to correct linen that was added by mistake?** Add 5,000 sheets for 500, and reload, which clears Undo. A true count of the shelf then records 4,500 as missing, and "Clean store loses the most" for good. The only other way is to call them worn out.
7. **Should a tab stay on My hospital when it's reloaded?** Look at the sample in a second tab, and reload the first. It opens on the sample, where the next counts would go.
8. **Should the journal's search find one cart?** In the sample, "Cart 2" matches 350 of the 351 entries, of which 26 are that cart's. "Cart 2:" also matches cart 12, and a time that's shown, such as "9:00 AM", matches nothing.
