# Linen Cart Loop

This page is for the person who takes linen round a hospital. Carts travel in a loop from the clean store to a ward, then to soiled pickup, washing and back. They carry two *items*, sheets and towels, which you count at each *handover*, when a cart moves on. From those counts, the page works out which ward runs out first, which cart should go there, what each round has to do, how many carts the wards need, and where linen goes missing.

## Running it

The page is written in Stet, whose pages are experimental. It has no server, and keeps your hospital in the browser.

    stet run --watch    # serves it at http://127.0.0.1:8080 (needs Node 22.15 or later)
    stet test
    stet prove

It opens on a made-up sample, which has its own clock and a crew that "Watch it run" sets to work. My hospital is yours, and runs on the real clock. Try this there:

1. **Add a ward.** Press My hospital, and then Add your first ward. Name it Alder, enter 24 sheets and 24 towels, and press Save. That's your *guess* at what it uses in a day.
2. **Stock the store.** Under Stock, press Add a cart twice. Press Add linen, enter 500 of each, and press Add. The linen goes on the store's *shelf*.
3. **Deliver.** On the Board, press Send cart 1, and then Deliver. The cart takes a full load of 40 sheets and 60 towels, which will last Alder 40 hours.
4. **Plan a round.** Under Round, press Add a time, enter 7:00 AM, and press Add. The page shows the *cover time*, which is a little after the next round. Alder lasts until then, so there's nothing to do.
5. **Collect.** A round lists a cart once it's nearly empty, but you needn't wait. On the Board, click cart 1, enter 38 sheets and 58 towels as Still unused, and press Collect. Round now lists "Cart 2 to Alder" under Deliver, and Alder under Count.
6. **Finish the round.** Press the line for cart 2, and then Deliver. Press Alder under Count, enter the 40 sheets and 60 towels that are there, and press Record. There's nothing more to do.

To move any cart on, click it, press Enter on it, or drag it to its next stop. The middle of the ring suggests the next delivery, and N starts it. Click a ward to see its chart or to count it. The *journal* lists what has happened, and the ⋯ menu has backups.

## What's proved

The compiler proves these rules of the code in site/src/rules, whose main claims carry the same numbers.

1. **A soiled cart never reaches a ward without passing through washing.** A cart is soiled once it has been on a ward, and until it goes to washing it can only be on that ward, at soiled pickup or in repair. A new cart is clean, and any other only becomes clean by a handover out of washing. A handover is accepted just when it's to the next stop, or from a ward to repair, with a count that's allowed, and it touches no other cart. Only a cart in the clean store can be unloaded or retired.
2. **For each item, the pieces in the loop plus the recorded losses equal the pieces put into service.** A cart arrives with just what was counted. Missing and found linen are charged and credited as "The books" says below, and no other place's losses change. Just what you added or accepted goes into service, and just what you wrote off is worn out.
3. **The next delivery suggested is for the ward expected to run out first.** Each handover and ward count reaches the journal once, as it was given, and stays for 3,000 entries. Every ward is ranked once, by its own forecast, which never takes it to use less than a quarter of its guess. A ward runs out when any item that it uses does, or once both have gone if it uses neither. The cart is chosen and packed as "The next delivery" says. With a ward and a clean cart in the store, there's always a suggestion if the shelf has some of each item, or that cart has some of what the first ward runs out of.
4. **After a round, every ward is forecast to last until the cover time, or is listed as short.** None is listed if the deliveries would make it last, or is said to lack a clean cart while one is left. A ward that lasts still does once a listed cart and its older ones are collected, which is checked for each cart as it's planned. One that fails isn't listed.
5. **A round sends only clean carts, each once, and never more linen than the store has.**
6. **A round's first delivery is the board's suggestion,** if there is one and its ward doesn't last.
7. **A cart in repair is never suggested, listed on a round, handed over, unloaded or retired.** Only its return alters it.
8. **Any cart can be sent for repair, and put back into use.** One on a ward needs just the count that a collection does, which is recorded in the same way, and it returns to soiled pickup. Any other returns to where it was. Its wait starts again, both steps reach the journal, and nothing but that count changes a load, a loss or another cart.
9. **A ward is listed under Count from any collection until it's next counted or is removed,** however the cart left and however full the journal is. No other ward is listed.
10. **A refused change alters nothing.** Apart from adding or editing a ward, a change is only refused for a reason that audit.stet lists. Guesses and the full load are kept as given, and adding, unloading or retiring a cart does just that to just that cart. The round times and margin keep their limits. A change to them does just what was asked and adds nothing to the journal, and no other change touches them. A ward stays until it's removed, with no cart on it, and its record is kept after that.

It's also proved, on Stet's experimental model of pages, that only the seven functions named in app.stet save anything. Erase, Restore and any request to overwrite another tab's work wait for your yes, and so does undoing a step that's marked as your delivery.

The proofs take the forecasts as given, so a ward that's said to last can really run out. They don't cover Undo, Redo or Restore, which can return a soiled cart to the clean store or take a cart out of repair. Nor do they rule out an error that stops the page.

## What's only tested

- A ward's use, what it has left and when it runs out are tested by examples, and against a plain model on random runs. So are circuit times, and which wards may need more carts.
- A steady ward's real use is learned. If its guess is true, it empties a cart every 8 to 60 hours and it's served as suggested, it has one or two carts.
- The rest of a round is tested against a model that really makes each handover. That covers its order, its later carts and loads, its collections and the wards that it passes over, so **it isn't proved that a round serves every ward that it could.**
- Examples test the cover time, wards' names, the reasons for refusing to add or edit a ward, the numbers of carts, the pieces that each place has handled, which place loses most, older saves, and that a repair leaves the same forecast as a collection.
- Everything on the screen is only tested, including the example above, the forms, dragging, what's saved, the warning of unsaved work, backups, two tabs, and which steps Undo marks as deliveries. It has only been tried in Chromium.

## Limits

- A handover is timed when it's entered, and can't be given an earlier time. Nothing warns of a date in the future, so after a clock has run ahead, a forecast can be far too long until the ward's next collection.
- Linen can't be sent without a clean cart. A round can leave a ward's last cart there for its towels while the ward has no sheets, and can send scarce sheets to a ward that only lacks towels.
- No count is asked for until there's a round time. Skipped counts can leave even a steady ward short, since the page can't see how much more it needed.
- If a ward used a newer cart or its own linen first, its forecast can be far too long until it's counted, and its use can stay too low after that.
- An empty cart that's collected late makes a ward look quiet, unless the ward was counted at 0. No count shows that a ward uses an item whose guess is 0.
- Carts needed can give too few if a busy ward's guess is too low, and too many if a guess is over four times the real use.
- A ward's count should include the clean linen on its carts, but its form doesn't say so. A forecast forgets a count that has left the journal.
- Once Undo is cleared, linen that was added by mistake can only be recorded as missing or worn out, and a hospital that Restore replaced is gone. Restore doesn't warn of carts that have been on a ward since the backup.
- A ward's forms don't notice another tab, so a count can miss its delivery and an edit can undo its new guess. A reloaded tab opens on the hospital that any tab chose last.
- A cart can only be washed or put away from its card on the ring. Those are tiny on a phone with 20 wards and 50 carts, and on a laptop with 40 and 200.
- The journal's search can't pick out one cart, or find a time as it's shown.

## The rules

### The books

- Carts move one stage at a time, so even an untouched cart is washed before it goes to another ward.
- A cart that leaves the store is packed from the shelf, so the store's losses only show when the shelf is counted. Anywhere else, what a cart is short by, its *shortfall*, is charged to the place that it left. Recorded losses are what's missing plus what's worn out.
- A count has to be under a million. One that's too high is missing linen that has been found. Beyond all that's missing, it's refused unless you tick a box to put the extra into service, and a tick covers no more than it named.
- Linen that's found on a cart first cancels that cart's shortfalls since it last left the store, latest first, each piece once. The rest is credited to the place that it's leaving, and what's found on the shelf to the store.
- The journal keeps 3,000 entries, so that it fits in a browser. The totals of losses are kept for good, and a forecast never forgets a cart that's still on the ward.

### A ward's use

- A ward's *use* of an item is what was delivered less what came back unused, over the time that it had a cart, in the week up to its latest collection. No time counts from before the last collection that's left out, and one that's dated after the latest is left out. Your guess fills in until a day of each item has been counted.
- Time with none of an item is left out, from a ward count of 0 until a delivery brings some or a count finds some.
- A cart is *used up* if none is unused of an item that it brought. That item counts a tenth more, since the ward may have gone short. No tenth is added if another cart that brought some is still there, and was there for over a quarter of the stay.
- A ward may be using a cart that's still there. So a collected cart that spent most of its stay beside that one can raise the use, but can only lower it as far as if the ward had emptied the one that stays.
- Each item's use has a *floor* of a quarter of the current guess, so only a guess of 0 allows a use of 0. The ward's details and Carts needed say where the floor sets a use.

### What a ward has left

- The estimate of each item starts at nothing, rises with each delivery, and falls with the ward's use, steadily day and night. A count on the ward replaces it, whatever the dates before it, and doesn't change the books.
- A ward's *reserve* is what a count shows beyond what its carts came with. It only shrinks when the estimate falls below it, and the next count replaces it. It doesn't touch the books, so linen that's taken off a cart is still charged as missing when that cart is counted.
- After a collection, the ward has its estimate less what left unused. That's at most its reserve plus what the carts that stay came with, so linen that no count has shown to be off the carts should be counted after the collection. It's at least the sum of what each cart that stays would hold if the ward had used no other since it came, leaving out those that were there for its last count.

### The next delivery

- A ward *lacks* the item that it runs out of first, and doesn't miss one that it never uses. One that uses neither comes last while it has any linen, and is out from when its last piece went.
- The ward that has been out longest comes first, and one that has never had linen has been out since it was added. A tie goes to the ward that was added first.
- The suggested cart is the one in the clean store that can be packed with the most of what the ward lacks, then the fullest, and then the one that has waited longest. It's packed as near to a full load as the store's linen allows.
- The ring's middle draws a long name smaller. One of over 64 characters loses its middle there, and is whole on the Round screen.

### Rounds

A hospital has up to 12 different daily *round times*, kept in order and to the minute, and a *margin* of 0 to 24 whole hours, at first 8. Nothing is planned until there's a time, and a fresh sample has 7:00 and 15:00. The cover time is the first round time that's more than an hour away, plus the margin, and a ward *lasts* unless it runs out before then. Round times are in local time, and the sample's go by its own clock. When the clocks change, a skipped time moves forward, a repeated one is taken the first time, and the margin keeps its length.

The Round screen has four lists, and a line opens its form.

1. **Deliver.** Of the wards that don't last, the first to run out gets the cart and load that the board would choose. Planning goes on as if that had been delivered now, until all last or no clean cart is left. A ward is passed over if no clean cart can be packed with any of what it lacks, and is then sent none of the other item either.
2. **Collect,** once those deliveries are made. A ward's carts are tried in the order that their deliveries were entered, each as if those before it had gone, up to the first that stays. A cart's *share* of an item is what the estimate has beyond the reserve plus what newer carts came with, planned ones included. It's listed if its share is under one piece for an item that it brought and the ward uses, and its shares hold nothing that the ward would use before the cover time. So a cart that brought nothing that its ward uses keeps the newer ones off the list until you collect it from the board.
3. **Count** lists the wards of rule 9, whether or not their carts were used up. Like Collect, it follows the board's ranking.
4. **Short** lists the wards that still won't last, soonest first. Each has the item, when it runs out after the deliveries, and why. The store has none of it if the ward was passed over, and otherwise there's no clean cart.

Planning records nothing, and follows each change and the clock. It goes by today's forecasts, which a real handover can alter, so the lists can change as you work through them. The board shows how many lines each has, and warns of short wards.

### Carts needed

- A ward needs its loads a day times the days in its circuit, plus 20%, rounded up, and at least 2 carts. Carts in repair are left out of those that you have, and this screen and the board say how many there are.
- A *circuit* runs from leaving the store to coming back. Its time is the median of the last 15, or 36 hours until one has been timed. One is timed while its return is in the journal, however long ago it began. One with a repair in it isn't timed, and nor are its stages.
- While a ward's latest collected cart came back used up, it *may need* as many carts as its guess gives, and is named if that's more. What the wards need, and the advice to add carts, still go by their use. "Just right" and "you can spare" go by the larger total, and between the two the page says that you may need the larger.

### Repairs

Under Stock, Repair takes a cart off the ring with its load, which is still in the loop. Stock shows how long it has been away, and the sample's crew leaves it alone until you press Repaired. It keeps its number, load and shortfalls.

Rule 8 says where it returns. Only a cart on a ward is counted first, and that's a collection in every way. The workshop washes and counts nothing, so a repair never moves a cart on a stage, and only a cart that left clean can go straight out again.

A press of either button is dropped if it comes within half a second of the last, on the same cart or on the one that has just taken its place in a sorted table.

### Saving and Undo

- Every change is saved, backed up and can be undone. Undo takes back the last 50, until you reload or switch hospitals, or another tab makes a change.
- Undo asks before it takes back a delivery that you entered, since that's only for a cart that never really went. If the hospital changes before you say yes, nothing is undone. It asks about no other step, not even Erase, Restore or an hour of the sample's crew, and Redo never asks.
- A count is closed unrecorded if another tab changes its cart or the shelf.
- If the browser won't save My hospital, every screen, even the sample's, has a warning that can't be dismissed and that leads to Backups. Changes are still accepted and a backup has them, but a reload loses them. Each change tries again to save them all, and the warning goes once one does. If another tab has saved meanwhile, they stay unsaved, and only Erase or Restore replaces that tab's work.
- A save or a backup is checked each time that it's read. Its books have to balance, no cart can be on a removed ward, and its round times and margin have to keep their limits. A backup is also turned down if a number is so large that the page's sums could overflow.
- An older save goes by what its journal still has. That gives its wards under Count, and a cart's shortfalls, less what has been found on it. A circuit whose start it had already dropped isn't timed.

## The code

In site/src, rules/ has no vars or views. The page makes each change by `Hospital.apply`, and plans.stet gets the ranking from `dispatch.plan` and the round from `plan_round`. desk.stet has the hospital that's on show, saves.stet has storage and other tabs, and history.stet has Undo. board/ draws the ring, forms/ has the dialogs, and panels/ has the screens. Run `stet accept` after changing a type that's saved.

Tests share the helpers in rules/scenes.tests and visits.tests. Keep audit.stet, hygiene.stet, the other spec functions and the tests' slow models apart from the code that they check.

The page uses Stet's look, data tables, dialogs, toasts, tabs, menus, tooltips, shortcuts, uploads, icons and undo. It leaves three parts:

- extra/sortable's board orders rows in lists, while these cards lie round a ring and only move once they're counted. The ring uses its `dragging` helper.
- extra/data_table isn't on the Round screen, whose lines are buttons in a fixed order, with no columns.
- widgets/relative_time follows the real clock, while the sample has its own.
