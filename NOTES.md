# Notes

## Open questions about the spec
- **Should a piece that's mostly too thin be counted, if some of it is thick enough?** It isn't. The ticket rules out only a piece that nowhere reaches nine tenths, but films with tape on them do reach that, and were reported as the last note, against rule 13. The cost is that a real note that's worn that thin over half of its length puts its holder in doubt.
- **Whose are the notes under a payout that's put back?** If the job hasn't lost track, they're taken for a customer's that a wrong reading missed, and the shutter opens on them. They used to go to the reject box, against rule 15. The cost is that a note which an attendant pushes into the slot under a payout goes to the customer, as it would if the payout were made.

## Rules that must always hold
1. I'm shown a payout only when its verified notes total exactly what was asked for.
2. If I cancel a deposit, I get back the very notes that I put in. If a fault keeps one from me, the outcome says so.
3. A gate never moves with a note across it.
4. A note that the driver isn't sure of is never counted as paid, or credited.
5. The counts are honest: each is exact or says that it isn't, and no money drops out of the books.
6. Whenever the power fails, a restart clears the path and tells the kiosk what really happened.
7. A payout that the tops of the stores can make isn't refused for want of change.
8. No store is filled past its capacity, and the drum never holds more than a bundle.
9. A verified note isn't sent to the reject box while a store has room for it.
10. A sale is all or nothing. Either I'm credited the price and shown exactly my change, or I'm credited nothing, get none of the kiosk's notes, and can have my own back as on a cancel.
11. Whenever the power fails, the kiosk learns which of those really happened.
12. An offer is the lowest price that has change, and a sale at it isn't refused for want of change unless something goes wrong.
13. When the kiosk is told that my last note is back, that very note is in the slot.
14. Asking for my last note never gives me one of the kiosk's notes.
15. If nothing else goes wrong, a slot or drum that wrongly reads as empty never shows me more of the kiosk's notes than I'm due, or sends my canceled notes to the kiosk.

## Other rules that a user would notice
- The shutter is open whenever the machine is at rest. Notes that are left in the slot aren't taken back, and a payout or a sale with change is refused until they're gone. If a wrong reading misses them, the payout lands on top. If that's then put back without losing track, they stay in the slot.
- The slot has to hold a whole bundle on top of what a customer can lay in it, since no sensor counts its notes and a cancel has to work.
- A payout takes a run of notes from the top of each store. The driver never moves a note aside to get at one beneath it.
- A restart doesn't finish a payout. If the shutter had opened, it's reported as paid. Otherwise its notes are put back, and it's reported as not paid.
- The reject box isn't a cash box, so a good note that no store has room for is handed back.
- A note may be 2 mm off in length, and a tenth off in thickness. One that slips under the head is measured again, but a slip of a millimeter is tolerated. So a piece that's just too short can pass if it slips a millimeter.
- Measuring a note includes running it 400 mm on, to see that no other follows it. If one does, both are handed back, or go to the reject box. A customer's note that jams before then isn't in the job's amount, and the job says that it has lost track.
- After an attendant's visit, a note that snags before the head isn't backed off. It's a jam.
- Backing off a snag can take a note behind the entry sensor. That's a jam at sensor 0, until the note comes back or the cover has been opened. After that no sensor can tell it from one that was taken out, so attendants have to look there.
- Attendants are trusted to empty a store or the reject box or leave it alone, and to take jammed notes right out. If they take some or push one in, the count is wrong but called exact, until a pick disagrees or the holder is empty, and a store can be overfilled. Payouts stay exact. Notes that they take from the slot during a cancel or a give-back still count as returned.
- If the drum, or the slot behind its closed shutter, reads as empty while the books show notes in it, the call fails with a fault that names it. A note that's moving finishes its move, but nothing more is picked, the shutter isn't opened, and nothing becomes uncertain. A recovery fails likewise while that lasts, and then settles the job as after a power cut. One wrong reading may be that fault, or may be passed over.
- Only the recovery after an opened cover believes such a reading, and makes those notes uncertain. So an attendant who opens the cover for that fault has to empty that holder.
- A pick, a measurement and a delivery are each tried three times. A store that won't feed is left out of that payout.
- Up to four notes that stick together are counted exactly, if the piece is under 400 mm long. A piece that can't be counted, or that a jam keeps from being measured, puts its whole store in doubt. So does a doubtful one that's on the path when the cover is opened.
- A piece that nowhere reaches nine tenths of the paper's thickness can't be counted, and nor can one that's thinner than that for over half of its length. On a give-back, the whole deposit is then returned.
- A verified note that runs past its gate while it's paid, stored or put back, with nothing else seen on the path, is counted in the reject box once it's there. No count falls into doubt, and the job goes on as it does after a scuffed note. Any other overshoot loses track, and puts the holders at both ends of the move in doubt, except for a slot that has only the customer's notes.
- A store in doubt neither takes nor pays notes until an attendant has emptied it. Its value moves to `uncertain`, and stays there.
- Stores are refilled by depositing notes. A note goes to the store with room that takes the fewest denominations.
- Stores whose values partly overlap aren't packed as tightly as they could be. If one takes 5s and 10s and has one place left, and the next takes 10s and 20s, a 10 takes the only place for a 5. So a deposit of a 5 and then a 10 has the 10 handed back, and a withdrawn payout or a sale can leave a good 5 to go to the reject box.
- A deposit stays open over a restart. Opening the cover, or losing track of a note, cancels it.
- A confirmed deposit is credited in full, even if some of its notes then end in the reject box or a jam.
- If doubtful notes leave the rest of a payout impossible, the gathered notes go back to the stores, and the kiosk may ask again. One that no store has room for goes to the reject box.
- A full reject box refuses new notes, payouts and sales with change, and stops a job that might need it. A cancel and a give-back still work. If it fills with some of a sale's change in the slot, the deposit waits for an attendant, and is then returned.
- If a saved note's byte or both copies of the record are damaged, or the denominations or capacities have changed, the driver won't load. The machine has to be emptied and installed again, which restarts the job numbers.
- A sale's price is from zero up to the open deposit's total, and the difference is the change. That's gathered as a payout is, while the deposit waits on the drum. The deposit's own notes never serve as change.
- A sale is made when the shutter opens on exact change. With no change due it's made as a confirm is, even with notes in the slot. It then stands, whatever happens to the deposit's notes.
- If the driver loses track of a store's note but still gathers exact change, the sale is made, and the job says that it lost track.
- Once a sale is made, with or without change, the shutter stays open while the deposit is stored, even through a jam or a recovery.
- A sale ends the deposit's job, under the same number. Its change counts once in the total paid.
- A sale is refused, with no note moved and any deposit left open, for the first of these that applies: a recovery is due, no deposit is open, or the price is above the total. If change is due, there follow a full reject box, want of change, and notes in the slot.
- If the change can't be completed, it goes back as a payout's does, the sale is refused for want of change, and the deposit stays open. A recovery does the same for a sale that wasn't yet made. But if the cover was opened or the driver lost track of a note, the deposit is returned once the change is out of the slot, and the kiosk is told so.
- An offer goes by the books, so it may be out of date while a recovery is due. At worst it's the deposit's total, and there's none without an open deposit or above its total. Asking moves nothing, and takes under a tenth of a second.
- A give-back puts the note that was accepted last, of those still in the deposit, on top of whatever is in the slot, and opens the shutter. The kiosk is told its value, which leaves the deposit's total and joins the total returned.
- The deposit stays open under its number, even with no notes left. From then on everything goes by the notes that are still in it, including the room on the drum and in the stores. A note that's put in again counts as a new one.
- A give-back is refused, with no note moved, for the first of these that applies: a recovery is due, no deposit is open, or the deposit has no notes.
- Notes that stick to the last one as it's given back go to the slot with it. If they can be counted, the deposit stays open without them, and the kiosk is told how many came and what they're worth.
- A note that's scuffed on its way out is still given back. A drum that won't feed is a fault, and the recovery leaves the deposit as it was.
- A note leaves the deposit's total only once it has reached the slot. If the driver loses track of it or the cover is opened before then, the deposit is returned, and that note is part of the job's amount.
- A recovery finishes a give-back whose note had been picked, and doesn't start one otherwise. The deposit's total says which happened.
- Books that were saved by an earlier release still load, in memory of the same size.
