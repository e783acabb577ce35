# Linen Cart Loop

A circular board of hospital linen carts. Carts go from the clean store to a ward, then to soiled pickup, washing and back. From the counts at each handover, the page works out which ward runs out first, which cart should go there, what each round has to do, how many carts each ward needs, and where linen goes missing.

It's written in Stet, whose pages are experimental. It has no server, and has only been tried in Chromium.

    stet run --watch    # serves the page (needs Node 22.15 or later)
    stet test
    stet prove

## Using it

- **Move a cart** by dragging it to its next stop, clicking it, or pressing Enter on it, and enter its sheets and towels. The middle of the ring has the suggested delivery, and N starts it.
- **The sample** is a made-up hospital with a clock of its own. "Watch it run" sets its crew to work.
- **My hospital** is yours, and runs on the real clock. Add wards on the board, and carts and linen under Stock. It's kept in this browser, and the ⋯ menu has backups.
- **If the browser won't save My hospital,** as when its storage is full or blocked, every screen has a warning that can't be dismissed and that leads to Backups. The sample's screens have it too. Changes are still accepted, and a backup has them all, but a reload loses them. Each change tries again to save them all, and the warning goes once one does. If another tab has saved meanwhile, this tab's changes stay unsaved, and only Erase or Restore replaces that tab's work.
- **Click a ward** for its chart, or to correct its forecast with a count. Undo takes back the last 50 changes, until the page is reloaded, you switch hospitals or another tab makes a change.
- **Undo asks before it takes back a delivery** that you entered, since that's only for a cart that never really went. If the hospital changes before you say yes, nothing is undone. No other step asks, and nor do the hours of the sample's crew.

## Planning a round

The Round screen lists the whole job, so that every ward lasts until the next round. Tap a line to open its form. Planning records nothing, and the lists follow each change and the clock. The board shows how many lines each list has, and warns of short wards.

A hospital has up to 12 daily **round times,** to the minute on the page's local clock, and a **margin** of 0 to 24 whole hours, at first 8. They're saved, backed up and undone like any change. Nothing is planned until there's a time, and a fresh sample has 7:00 and 15:00. The **cover time** is the first round time that's more than an hour away, plus the margin. A ward *lasts* unless it runs out before then.

1. **Deliver.** Of the wards that don't last, the one that runs out first gets the cart and load that the board would choose. Planning goes on as if that had been delivered now, until all last or no clean cart is left. A ward is passed over if no clean cart can be packed with any of what it lacks, which is the item that it runs out of first.
2. **Collect,** once those deliveries are made. A cart's *share* of an item is what the ward's estimate has beyond its reserve plus what its newer carts came with, planned ones included. A cart is listed if its share is under one piece, for an item that it brought and the ward uses, and taking its shares away takes nothing that the ward would use before the cover time. A ward's carts are tried oldest first, each as if those before it had gone, up to the first that stays.
3. **Count.** A ward is listed from any collection until it's next counted, whether or not the cart was used up. A repair from a ward is a collection too. An older save goes by the collections that it still records.
4. **Short.** These are the wards that still won't last, soonest first. Each has the item, when it runs out after the listed deliveries, and why: the store has none of it if the ward was passed over, or else there's no clean cart.

Collect and Count follow the board's ranking.

**Why the counts matter.** The page can't know which linen a ward took. If the ward used a newer cart or its own linen first, the collected cart comes back fuller than expected, and **the forecast can be far too long until that count.** The count puts right what the ward has, but not what was learned from the cart, so **the learned use can stay too low after it.**

A used-up cart, which has none unused of an item that it brought, can't show how much more its ward needed. The page adds a tenth at most, so a ward that got much busier still seems to have linen that it has used. It then seems to last, is sent too little, and goes on looking quieter than it is. A count replaces that estimate with what's really there, and a count of 0 also keeps the time with none out of the ward's use.

## Repairs

Under Stock, every cart has a **Repair** button. The cart leaves the ring with its load, which is still in the loop, and Stock shows how long it has been away. Until you press **Repaired,** it's never suggested, listed on a round, handed over, unloaded or retired, and the sample's crew leaves it alone. Both steps are in the journal, and are saved, backed up and undone like any change.

A double click or tap on either button acts once. A press is dropped if it comes within half a second of the last, and is on the same cart or on the one that has just taken its place in a sorted table.

| A cart that's taken from | Is counted first | Comes back to |
|-|-|-|
| The clean store | No | The clean store |
| A ward | Yes, as for a collection, with the same effect on that ward | Soiled pickup |
| Soiled pickup | No | Soiled pickup |
| Washing | No | Washing |

So a cart loses no ground by a repair, but **only one that left clean can go straight out again.** The workshop washes and counts nothing, so any other still has its washing and its counts to go through.

A repaired cart keeps its number, its load and its shortfalls, and its wait starts again from its return. Carts needed and the board leave carts in repair out of those that you have, and say how many there are. A circuit with a repair in it isn't timed, and nor is any of its stages.

## The rules, and what's proved

These rules are proved of the code in site/src/rules. The page makes each change by `Hospital.apply`, gets its ranking from `dispatch.plan`, and its round from `plan_round`. The proofs have three limits:

- **They take the forecasts as given.** Working out a ward's use, what it has left and when it runs out is only tested, before and after a planned delivery or collection. So a ward that's said to last can really run out, and REVIEWS.md has examples.
- **They don't cover Undo, Redo or restoring a backup,** which put back a whole saved record. Those can return a soiled cart to the clean store, or take a cart out of repair.
- **They don't rule out an error** that stops the page from answering.

1. **A soiled cart never reaches a ward without passing through washing** (hygiene.stet, hospital.stet).
   - A cart counts as soiled once it has been on a ward. Until it goes to washing, it can only be on that ward, at soiled pickup or in repair.
   - A new cart starts clean. Any other only becomes clean by a handover out of washing, and so never by a repair.
   - A handover is accepted just when it's to the cart's next stop, or from a ward to repair, with a count that's allowed. It touches no other cart.
   - Only a cart in the clean store can be unloaded or retired.
2. **For each item, the pieces in the loop plus the recorded losses equal the pieces put into service** (books.stet, audit.stet, hospital.stet).
   - A cart arrives with just what was counted. Outside the store, all that it's short by is charged to the place that it left, and a short count of the shelf is charged to the store.
   - Linen that's found is credited as "What was decided" says, no shortfall is cancelled by more than its size, and no other place's losses change.
   - Just the linen that was added, or accepted as extra, goes into service, and just what was written off is worn out.
3. **The next delivery suggested is for the ward expected to run out first** (dispatch.stet, outlook.stet).
   - Every open ward is ranked once, by its own forecast, and none is forecast to run out before the one that's suggested.
   - A ward runs out when any item that it uses does. One that uses neither runs out when both have gone.
   - The forecasts learn from the journal. Each handover and each count on a ward reaches it once, as it was given, and stays until 3,000 later entries push it out.
   - The suggested cart is the best in the clean store, as "What was decided" ranks them, and is packed as near to a full load as the linen there allows.
   - With a ward and a cart in the clean store, there's always a suggestion if the shelf has some of each item, or if that cart already has some of what the first ward lacks.
4. **After a round, every open ward is forecast to last until the cover time, or is listed as short** (round.stet).
   - No ward is listed as short if the listed deliveries would make it last, and none is said to lack a clean cart while one is left in the store.
   - *When a ward is short because "the store has none", it's only tested that this is so.* So it isn't proved that a round serves every ward that it could.
   - A ward that lasts still does once a listed cart, and all its older ones, have been collected. That's checked for each cart as it's planned, and one that fails isn't listed.
5. **A round sends only clean carts, each once, and never more linen than the store has** (round.stet).
6. **A round's first delivery is the board's suggestion,** whenever the board suggests one and its ward doesn't last (round.stet).
7. **A cart in repair is never suggested, listed on a round, handed over, unloaded or retired** (hospital.stet, dispatch.stet, round.stet). No change but its return alters it at all.
8. **Any cart can be sent for repair, and any cart in repair can be put back into use** (audit.stet, hospital.stet).
   - One on a ward needs just the count that a collection does, and that count reaches the books and the journal in the same way.
   - No other step of a repair changes a load, a loss or another cart. The cart returns to the place in the table above, its wait starts again, and both steps reach the journal.
9. **A ward is listed under Count from any collection until it's next counted** (hospital.stet, journal.stet, round.stet). That holds however the cart left the ward, and however full the journal is. No other ward is listed, and nor is one that has been removed.

It's also proved that:

- No ward is taken to use less than a quarter of its guess (usage.stet), so its forecast never leaves out an item that it's guessed to use.
- A refused change alters nothing, and a change is only refused for a reason that audit.stet lists. *For adding or editing a ward, those reasons are only tested, and so are wards' names.*
- Guesses and the full load are kept as they were given, and adding, unloading or retiring a cart does just that to just that cart.
- There are at most 12 round times, in order and with no repeat, and the margin is 0 to 24 hours. A change to them is accepted just when it's allowed, does just what was asked, and adds nothing to the journal. No other change touches them.
- A ward stays until it's removed. Its record is kept after that, and no cart is left on it.

Three more are proved of the whole page (app.stet), and rest on Stet's experimental model of pages:

- Only seven named functions of desk.stet save anything.
- Erase and Restore wait for the person to say yes. Undoing or redoing either doesn't ask.
- Undo waits for a yes before it takes back a step that's marked as the person's delivery. *Marking the right steps is only tested.*

**Checked at run time:** each time that a saved hospital or a backup is read, its books have to balance, its carts can't be on a removed ward, and its round times and margin have to keep their rules. A backup is also turned down if it has a number so large that the page's sums could overflow.

**Only tested:**

- Each ward's use and what it has left, by examples and against a plain model on long random runs (outlook_model.tests). The use is also compared with what a steady ward really gets through, with several carts, a spare, time with nothing or a wrong date (usage.tests).
- That a repair from a ward leaves the same forecast as a collection (repair.tests).
- That a steady ward with a true guess, served as suggested, has one or two carts, if it empties one every 8 to 60 hours (dispatch.tests).
- The rest of a round: the order of its lists, its later carts and loads, that it sends no more than it needs to, which wards are passed over, which carts are collected, and that really making its handovers leaves what it planned. These are tested by examples, and against a model that really makes each handover (round_model.tests).
- The cover time, also in other time zones and when the clocks go forward.
- Where the page says that the floor sets a use.
- Working out the shortfalls of a cart that an earlier version saved (backups.tests).
- Which wards may need more carts, and the advice that follows, by examples and on random runs (needs.tests).
- Circuit times and which of them a repair leaves out, by examples and against a model that forgets nothing (timing_model.tests).
- Cart numbers and how many are in repair, the pieces that each place has handled, and which place loses most.
- That the page warns while any of My hospital's work is unsaved, against what's really stored after each kind of save (unsaved.tests).
- The rest of the page: that a button makes the right change, that a double click on Repair makes just one, that a form passes on what was typed, what's drawn, dragging, what those seven functions save, backups, Undo and working in two tabs.

## What was decided

The brief leaves these open. The owner has since set the rules for a used-up item, time with none, the floor, the reserve, linen that's found on a cart, rounds and repairs.

- **Carts move one stage at a time,** so even an untouched cart is washed before it goes to another ward.
- **A repaired cart isn't moved on a stage,** though carts are short. Going from soiled pickup to washing, or from washing to the store, takes a count, and Repaired asks for none. A cart that was taken from washing may not have been washed, either.
- **The store has a shelf.** A cart that leaves the store is packed from it, so losses in the store only show when the shelf is counted. Recorded losses are what's missing plus what's written off as worn out.
- **A count that's too high** is missing linen that has been found. Beyond all that's missing, it's refused unless you tick a box to put the extra into service, and a tick covers no more than it named. A count has to be under a million.
- **Linen that's found on a cart** first cancels that cart's own shortfalls since it last left the store, latest first, each piece once. The rest is credited to the place that it's leaving, and what's found on the shelf to the store. A cart that an earlier version saved has the shortfalls that the journal still shows, less what has already been found on it.
- **A count that another tab overtakes,** by changing its cart or the shelf, is closed and not recorded.
- **A ward's use** is what was delivered less what came back unused, over the time that it had a cart, in the week up to its latest collection. No time counts from before the last collection that's left out. Your guess fills in until a day of each item has been counted.
- **Time with none of an item** is left out of its use, from a ward count of 0 of it until a delivery brings some or a ward count finds some. Without that count of 0 the page can't know, so an empty cart that's collected late still makes a ward look quiet.
- **An item that comes back used up** counts a tenth more, since the ward may have gone short. No tenth is added if another cart that brought some, and is still on the ward at that collection, was there for more than a quarter of the collected cart's stay.
- **A ward's use has a floor** of a quarter of its current guess, for each item, so a guess of 0 allows a use of 0. Where the floor sets a use, the ward's details and Carts needed say so. A guess of over four times the real use brings a ward more carts than it needs, until the guess is lowered.
- **A cart that's still on the ward** hasn't been counted, and the ward may be using it. So a cart that spent most of its stay beside it can raise the ward's use, but can only lower it as far as if the ward had emptied the one that stays.
- **What a ward has left** of each item starts at nothing, rises with each delivery and falls with its use. A count on the ward replaces that estimate, and doesn't change the books.
- **A ward's reserve** is what a count shows beyond what the carts then on the ward came with. It shrinks only to match the estimate when that falls below it, and the next count replaces it. It doesn't touch the books, so linen that's taken off a cart is still charged as missing when that cart is counted.
- **Once a cart is collected,** the ward has its estimate less what left unused, within two limits. It has at most its reserve plus what the carts that stay came with, so with no reserve it has nothing once its last cart goes. It has at least what each of them would still hold if the ward had used no other since it came, added up.
- **After a count on the ward,** a collection starts from that count, and the lower limit leaves out the carts that were there for it. The upper limit still holds, so for linen that no count shows to be off the carts, count it after the collection.
- **A ward runs out** when either item that it uses does, at a steady rate day and night. Of wards that are already out, the one that has been out longest comes first, and one that has never had linen has been out since it was added. In a tie, the ward that was added first comes first.
- **A ward that uses none of an item** doesn't miss it, and goes by the other. One that uses neither comes last while it has any linen, and is out from when its last piece went.
- **The suggested cart** is the one that can be packed with the most of what the ward lacks, then the fullest, and then the one that has waited longest.
- **A round goes by one item at a time,** as the board does. So a ward that's passed over for want of sheets is sent no towels either, and is short of sheets.
- **A ward's oldest cart** is the one whose delivery was entered first. A cart that brought nothing that its ward uses is never listed, and so keeps the newer ones off Collect until it's collected from the board.
- **A round is planned from today's forecasts.** A real collection can change a ward's use, and any handover can push an old count out of a full journal, so the lists can change as they're worked through. A ward that needs a count stays listed, though its collection has dropped out of the journal.
- **When the clocks change,** a round time that's skipped moves forward, one that's repeated is taken the first time, and the margin keeps its length. The sample's rounds go by its own clock.
- **The ring's middle** draws a long name smaller, and shows it whole up to 64 characters. A longer one loses its middle there, and is whole on the Round screen.
- **A ward's carts** are its loads a day times the days in its circuit, plus 20%, rounded up, and at least 2. A circuit runs from leaving the store to coming back, and is the median of the last 15 that had no repair, or 36 hours until one has been timed.
- **A ward may need more carts** while its latest collected cart came back used up, since that can't show that a guess is too high. If its guess in place of its use gives more carts, Carts needed names the ward with that number. What the wards *need*, and the advice to add carts, still go by their use. "Just right" and "you can spare" go by the larger total, and between the two totals the page says that you may need the larger. **The page can't tell if the guess is too low as well,** so even that number can be too few.
- **A handover is timed when it's entered.** A collection that's dated after the ward's latest one is left out of its use, and a count on the ward sets what it has left, whatever the dates before it. The page doesn't warn of dates in the future, so after a clock that ran ahead is put right, a ward's forecast can be far too long until its next collection.
- **The journal** keeps 3,000 entries so that it fits in a browser's storage, and the totals of losses are kept for good. A forecast forgets a count that has dropped out of it, but not a cart that's still on the ward. A circuit is timed while its return is in the journal, however long ago it began, unless an earlier version had already dropped its start.

## The code

In site/src, rules/ has no vars or views. desk.stet holds the state, board/ draws the ring, forms/ has the dialogs, and panels/ has the screens. Run `stet accept` after changing a type that's saved.

It uses Stet's look, data tables, dialogs, toasts, tabs, menus, tooltips, shortcuts, uploads, icons and undo. Three parts were left:

- extra/sortable's board, which puts rows in order in lists, while these cards lie round a ring and only move once they're counted. The ring uses its `dragging` helper.
- extra/data_table, on the Round screen, whose lines are buttons in the round's own order, with no columns to sort or compare.
- widgets/relative_time, which follows the real clock, while the sample has its own.
