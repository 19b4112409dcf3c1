# Notes

## Rules that must always hold
1. I'm shown a payout only when its verified notes total exactly what was asked for.
2. If I cancel a deposit, I get back the very notes that I put in. If a fault keeps one from me, the outcome says so.
3. A gate never moves with a note across it.
4. A note that the driver isn't sure of is never counted as paid, or credited.
5. The counts are honest: each is exact or says that it isn't, and no money drops out of the books.
6. Whenever the power fails, a restart clears the path and tells the kiosk what really happened, including whether a sale was made.
7. A payout that the tops of the stores can make isn't refused for want of change.
8. No store is filled past its capacity, and the drum never holds more than a bundle.
9. A verified note isn't sent to the reject box while a store has room for it.
10. A sale is all or nothing. Either I'm credited the price and shown exactly my change, or I'm credited nothing, get none of the kiosk's notes, and can have my own back as on a cancel.
11. An offer is the lowest price that has change, and a sale at it isn't refused for want of change unless something goes wrong.
12. Asking for my last note never gives me one of the kiosk's, and when the kiosk is told that it's back, that very note is in the slot.
13. If nothing else goes wrong, a slot or drum that wrongly reads as empty never shows me more of the kiosk's notes than I'm due, or sends my canceled notes to the kiosk.

## Other rules that a user would notice

### The slot
- The shutter is open whenever the machine is at rest. Notes that are left in the slot aren't taken back, and a payout or a sale with change is refused until they're gone.
- If a wrong reading misses such notes, the payout lands on top. If that's then put back without losing track, whatever lay under it is taken for the customer's, and the shutter opens on it. That includes a note which an attendant has pushed in.
- The slot has to hold a whole bundle on top of what a customer can lay in it, since no sensor counts its notes and a cancel has to work.

### Measuring and moving
- A note that slips under the head is measured again, but a slip of a millimeter is tolerated. So a piece that's just too short can pass if it slips a millimeter.
- Measuring a note includes running it 400 mm on, to see that no other follows it. If one does, both are handed back, or go to the reject box. A customer's note that jams before then isn't in the job's amount, and the job says that it has lost track.
- Up to four notes that stick together are counted exactly, if the piece is under 400 mm long. A piece can't be counted if it's under nine tenths of the paper's thickness for over half of its length, even if it's a real note that has worn thin.
- A piece that can't be counted, or that a jam keeps from being measured, puts its whole holder in doubt. So does a doubtful one that's on the path when the cover is opened.
- A pick, a measurement and a delivery are each tried three times. A store that won't feed is left out of that payout. A drum that won't feed is a fault, and if that stops a give-back, the note stays in the deposit.
- Backing off a snag can take a note behind the entry sensor. That's a jam at sensor 0, until the note comes back or the cover has been opened. After that no sensor can tell it from one that was taken out, so attendants have to look there, and a note that snags before the head after their visit is a jam and isn't backed off.
- A verified note that runs past its gate while it's paid, stored or put back, with nothing else seen on the path, is counted in the reject box once it's there. No count falls into doubt, and the job goes on as it does after a scuffed note. Any other overshoot loses track, and puts the holders at both ends of the move in doubt, except for a slot that has only the customer's notes.

### The stores and the reject box
- Stores are refilled by depositing notes. A note goes to the store with room that takes the fewest denominations. The reject box isn't a cash box, so a good note that no store has room for is handed back.
- Stores whose values partly overlap aren't packed as tightly as they could be. If one takes 5s and 10s and has one place left, and the next takes 10s and 20s, a 10 takes the only place for a 5. So a deposit of a 5 and then a 10 has the 10 handed back, and a withdrawn payout or a sale can leave a good 5 to go to the reject box.
- A store in doubt neither takes nor pays notes until an attendant has emptied it. Its value moves to `uncertain`, and stays there.
- A full reject box refuses new notes, payouts and sales with change, and stops a job that might need it. A cancel and a give-back still work. If it fills with some of a sale's change in the slot, the deposit waits for an attendant, and is then returned.

### Deposits and give-backs
- A deposit stays open over a restart. Opening the cover, or losing track of a note, cancels it.
- A deposit that's confirmed or sold keeps its full credit, even if some of its notes then end in the reject box or a jam.
- A give-back is refused, with no note moved, for the first of these that applies: a recovery is due, no deposit is open, or the deposit has no notes.
- A note that's given back lands on whatever is in the slot, even if it's scuffed on the way. Notes that stick to it go with it, and if they can be counted, the kiosk is told how many came and what they're worth.
- Those notes leave the deposit's total, and join the total returned, only once they have reached the slot. If they can't be counted, or the driver loses track or the cover is opened before then, the whole deposit is returned, and they're part of the job's amount.
- After a give-back the deposit stays open under its number, even with no notes left. Everything then goes by the notes that are still in it, including the room on the drum and in the stores. A note that's put in again counts as a new one.
- A recovery finishes a give-back whose note had been picked, and doesn't start one otherwise. The deposit's total says which happened.

### Payouts and sales
- A payout, or a sale's change, is a run of notes from the top of each store. The driver never moves a note aside to get at one beneath it.
- A sale's price is from zero up to the open deposit's total. It's refused, with no note moved and any deposit left open, for the first of these that applies: a recovery is due, no deposit is open, or the price is above the total. If change is due, there follow a full reject box, want of change, and notes in the slot.
- A payout or a sale is made when the shutter opens on the exact amount, even if the driver has lost track of a store's note on the way, which the job then says. A sale with no change due is made as a confirm is, even with notes in the slot.
- Once a sale is made, with or without change, the shutter stays open while the deposit is stored, even through a jam or a recovery. The sale ends the deposit's job under the same number, and its change counts once in the total paid.
- If doubtful notes leave the rest impossible, the call is refused for want of change, and the kiosk may ask again. The gathered notes go back to the stores, and one that no store has room for goes to the reject box. A recovery does the same if the shutter hadn't opened, and never finishes gathering.
- The payout is then reported as not paid, and a sale's deposit stays open. But if the cover was opened or the driver lost track of a note, the deposit is returned once the change is out of the slot, and the kiosk is told so.
- An offer goes by the books, so it may be out of date while a recovery is due. At worst it's the deposit's total, and there's none without an open deposit or above its total. Asking moves nothing, and takes under a tenth of a second.

### Attendants and faults
- Attendants are trusted to empty a store or the reject box or leave it alone, and to take jammed notes right out. If they take some or push one in, the count is wrong but called exact, until a pick disagrees or the holder is empty, and a store can be overfilled. Payouts stay exact. Notes that they take from the slot during a cancel or a give-back still count as returned.
- If the drum, or the slot behind its closed shutter, reads as empty while the books show notes in it, the call fails with a fault that names it. A note that's moving finishes its move, but nothing more is picked, the shutter isn't opened, and nothing becomes uncertain until the cover has been opened. A recovery fails likewise while that lasts, and then settles the job as after a power cut. One wrong reading may be that fault, or may be passed over.
- If a saved note's byte or both copies of the record are damaged, or the denominations or capacities have changed, the driver won't load. The machine has to be emptied and installed again, which restarts the job numbers.
