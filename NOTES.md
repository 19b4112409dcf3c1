# Notes

## Open questions about the spec
- **How deep may a payout reach?** "What the stacked stores can reach" is read as a run of notes from the top of each store. The driver never moves a note aside to get at one beneath it.
- **Is the reject box also a cash box?** It's read as not being one, so a good note that no store has room for is handed back.
- **How many notes does the slot hold?** No sensor counts them, and a cancel has to work even if a note that was handed back is still there. So it's taken to hold a whole bundle on top of what a customer can lay in it.
- **Should a restart finish a payout?** The customer may have left, so it doesn't. If the shutter had opened, the payout is reported as paid. Otherwise its notes are put back, and it's reported as not paid.
- **May attendants be trusted to empty a store or the reject box or leave it alone, and to take jammed notes right out?** They are, since no sensor shows a few notes more or fewer. If they take some or push one in, the count is wrong but called exact, until a pick disagrees or the holder is empty, and a store can be overfilled. Payouts stay exact. Notes that they take from the slot during a cancel still count as returned. The alternative is to doubt those counts after a visit, which takes a store out of use until it's emptied.
- **Should stores whose values partly overlap be packed as tightly as they can be?** They aren't, since each note takes the first store that suits it best. If one store takes 5s and 10s and has one place left, and the next takes 10s and 20s, a 10 takes the only place for a 5. So a deposit of a 5 and then a 10 has the 10 handed back, and a withdrawn payout can send a good 5 to the reject box. The alternative is to search for a place for every note, or for `Setup` to refuse such stores.
- **What if an attendant leaves a note stuck behind the entry sensor?** Backing off a snag can take it there. That's reported as a jam at sensor 0, until the note comes back or the cover has been opened. After that, no sensor can tell it from one that was taken out, so attendants have to look there.

## Rules that must always hold
1. I'm shown a payout only when its verified notes total exactly what was asked for.
2. If I cancel a deposit, I get back the very notes that I put in. If a fault keeps one from me, the outcome says so.
3. A gate never moves with a note across it.
4. A note that the driver isn't sure of is never counted as paid, or credited.
5. The counts are honest: each is exact or says that it isn't, and no money drops out of the books.
6. Whenever the power fails, a restart clears the path and tells the kiosk what really happened.
7. A payout that the tops of the stores can make isn't refused for want of change.
8. No store is filled past its capacity, and the drum never holds more than a bundle.
9. A verified note isn't sent to the reject box while a store has room for it.

## Other rules that a user would notice
- The shutter is open whenever the machine is at rest. Notes that are left in the slot aren't taken back, and a payout is refused until they're gone.
- A note may be 2 mm off in length, and a tenth off in thickness. One that slips under the head is measured again.
- Measuring a note includes running it 400 mm on, to see that no other follows it. If one does, both are handed back, or go to the reject box. A customer's note that jams before then isn't in the job's amount, and the job says that it has lost track.
- After an attendant's visit, a note that snags before the head isn't backed off. It's a jam.
- A pick, a measurement and a delivery are each tried three times. A store that won't feed is left out of that payout.
- Up to four notes that stick together are counted exactly, if the piece is under 400 mm long. A piece that can't be counted, or that a jam keeps from being measured, puts its whole store in doubt. So does a doubtful one that's on the path when the cover is opened.
- A store in doubt neither takes nor pays notes until an attendant has emptied it. Its value moves to `uncertain`, and stays there.
- Stores are refilled by depositing notes. A note goes to the store with room that takes the fewest denominations.
- A deposit stays open over a restart. Opening the cover, or losing track of a note, cancels it.
- A confirmed deposit is credited in full, even if some of its notes then end in the reject box or a jam.
- If doubtful notes leave the rest of a payout impossible, the gathered notes go back to the stores, and the kiosk may ask again. One that no store has room for goes to the reject box.
- A full reject box refuses new notes and payouts, and stops a job that might need it. A cancel still works.
- If a saved note's byte or both copies of the record are damaged, or the denominations or capacities have changed, the driver won't load. The machine has to be emptied and installed again, which restarts the job numbers.
