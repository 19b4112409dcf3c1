# Reviews
These have been fixed since: the first review's bug 2, the overshoots in its questions 1 and 2, and the second review's bug and its questions 1 and 2. The other findings stand.

## 2027-01-09, after give-backs (769642f)
Three small bugs. None paid or credited a wrong amount, or gave a customer one of the kiosk's notes.

### What was tried
- 600,000 random calls on 3,000 random machines, judged by serial numbers. Unlike the project's shifts, these left notes in the slot, put in strips of paper, and compared a give-back's total with the slot after a failure. They made 23,540 give-backs, 5,243 of them interrupted, and 46,355 sales. All were right.
- Books from the releases before sales and before give-backs, saved at every power cut of a run of jobs (20,035 cuts), and then recovered by this one. All came out exact.
- Paper from 0 to 1,500 mm long, odd setups, calls after a failure, and the gaps that README.md and NOTES.md name.
- The README's example as another package, the demo, and the benchmark with 524,280 notes.

Unless it says otherwise, each case below has the ticket's machine: 5s, 10s, 20s and 50s, three empty stores of 60, and a bundle of 20.

### Bugs, worst first
1. **A recovery ends the job and opens the shutter with a customer's note still on the path.** It takes a long piece of paper, a follower, a jam and a hasty attendant, so it should be rare.
   - Input: lay a 10 in the slot, and on it a receipt, `Note { serial: 999, value: 0, length: 350, thickness: 100 }`. Call `plan_picks([[:extra(1, 750), :jam(2)]])`, so that the 10 follows at a gap of 400 mm, which `max_pick_gap` allows. `accept` fails with `jammed(0)`. Open the cover, call `clear_visible_path()`, close it and call `recover`.
   - Right: the 10 is run out to the slot, as it is if the receipt is 344 mm or shorter. Rule 6 says that the path is cleared, and tests/follower.tests expects that of a follower that an attendant leaves out of sight.
   - Seen: the job is saved as `:ended(:returned)` with `has_lost_track`, the 10 is still on the path, and the simulator panics with "the shutter opened with a note on the path". A receipt of 345 mm does the same, and so does one of 600 mm with a gap of 200.
2. **After some failures, calls aren't refused for want of a recovery.** recycler.stet says that `recover` has to succeed after any failure but a `Refusal`, and NOTES.md makes a due recovery the first reason to refuse a give-back or a sale. The counts stayed exact where they were checked.
   - Input: deposit a 10 and a 50, lay a 5 in the slot, and call `cut_power_after(0)`. `accept` fails with `Offline`. Restore the power, keep the driver, and call `give_back`.
   - Right: `Refusal.needs_recovery`, with no note moved, as after `cut_power_after(1)`.
   - Seen: `:last_note(50)`. A sale is made in the same way.
   - Also: open and close the cover, so that `accept` fails with `Fault.cover_opened`. `give_back` and `sell` are then refused with `no_deposit`, or fail with that fault if a deposit is open. Both should be refused with `needs_recovery`.
3. **A value that's listed twice in a store sends notes to the wrong store.**
   - Input: two stores of one place each, with the values `[5, 10]` and `[5, 5]`. Deposit a 5, confirm, and put in a 10.
   - Right: `Setup` refuses the list, or the 5 goes to the second store and the 10 is accepted, as with `[5]`. NOTES.md says that a note goes to the store that takes the fewest denominations.
   - Seen: the 5 goes to the first store, and the 10 is handed back with `stores_full`.

### For the owner to decide
Each of these was seen. They look deliberate, but could hurt someone.
1. **Should one mishap send the rest of a deposit to the reject box?** Confirm twenty 5s, with `:jam(50)` on the first. After the visit, the other 19 go to the reject box, though their store is empty, and all 100 is `uncertain`. An overshoot does the same with no visit. Rule 9 holds only because those notes no longer count as verified.
2. **Should one overshoot put a whole store out of use?** With thirty 10s stored, `pay(10)` with `:overshoot` moves all 300 to `uncertain`, and the store is idle until it's emptied. That note was known to have come alone. An overshoot on the way into the store does the same. NOTES.md lists neither among the causes of doubt.
3. **Should a cancel say "all returned" after an attendant has been at the slot?** Cancel a 10 and a 50, and let the drum misfeed three times on the 10. The attendant empties the slot. The customer gets only the 10, and the job says 60 of 60 without `has_lost_track`, so nothing backs up their complaint.
4. **Should a store's count stay exact over a visit?** An attendant takes one of three 10s. The count is still 3, and is called exact.
5. **Is it enough that attendants have to look behind the entry sensor?** `pay(10)` with `[:snag(5), :jam(0)]` hides the note there. If the cover is opened and closed with nothing taken, `recover` goes on to open the shutter with the kiosk's 10 on the path, and the simulator panics.
6. **Should a customer wait for an attendant when the reject box fills during a sale?** With three 5s stored and a box of one, sell a 20 at 10 and scuff the second 5. `recover` fails with `box_full` and `cancel` is refused, so the 20 stays inside.
7. **Should one bad bit stop the machine?** With a bit flipped in one stored note's byte, the driver won't load. Every store has to be emptied, and the totals and job numbers start again.
8. **Is a good note in the reject box acceptable where stores overlap?** Stores of one place take `[5, 10]` and `[10, 20]`, and hold a 5 and a 10. A power cut 1,200 operations into `pay(15)` ends with the 5 in the reject box and the second store empty.
9. **Is the slip of a millimeter acceptable?** Blank paper of 141 mm, which is 3 mm short of a 50, is accepted as one with `:slip(120, 1)`.

## 2027-01-09, a second look at the same code (a5a34f6)
One more bug, which is rare. The first question below could cost more than any bug so far. The bugs and questions above are still open, and aren't repeated.

### What was tried
The first review kept to what the simulator does, so this one tried what else a board may do.
- Ten million turns of the project's shifts on 100,000 machines, with a harsher copy of the simulator. Operations were done and then reported as `Offline`, the power came back by itself, and writes tore in six ways. The head was noisy, the cover was opened and closed inside a call, and payouts were snatched as the shutter opened. All were right, once visits no longer left a note out of sight (question 5 above).
- One wrong sensor bit at every reading of each kind of call, and each of those sensors stuck on and off (234,650 runs). The driver never panicked, but see questions 1 to 3.
- Books from the two oldest releases, saved at every power cut of a deposit, a confirm and a payout. All came out exact. Today's books load in the release before give-backs and not in the one before sales, as the README says.
- Sheets that pass for one note, changed setups, two drivers, an old copy of the memory, power cuts in `install`, the benchmark's smallest arguments, and `stet release`.
- Up to twenty notes in one pick. Ten in a row, or a receipt of 1,100 mm, can give a jam where nothing is stuck. For the notes, calling `recover` again brought them all back.

Each case has the ticket's machine, as above.

### Bug
1. **The kiosk is told that a note is back while it's still on the drum.** It takes a very thin sheet that clings to the note on the way in, and parts from it on the way out.
   - Input: deposit a 10. Lay a piece of film in the slot, `Note { serial: 999, value: 0, length: 144, thickness: 10 }`, and a 50 on it. Call `plan_mishaps([:extra(1, 0)])`, and `accept` gives `:accepted(50)`. Call `give_back`, with no mishap.
   - Right: the 50 is in the slot, or the kiosk isn't told that it is. That's the ticket's first must-hold, and rule 13. What came off the drum was a tenth as thick as a note.
   - Seen: `:last_note(50)`, with only the film in the slot. The deposit is open at 10 without `has_lost_track`, and the 50 is counted as returned. A confirm then credits 10, sets `has_lost_track` and sends both notes to the reject box, so the customer is out 50.
   - Also: a sheet of 20 micrometers does the same on a note of 90. So do two blank sheets of 50 that were accepted as a 5 after a 20 and a 50: the second give-back says 50, and gives a blank sheet.
   - Also: if the film stays on a 10 as far as its store, a payout sends the film alone to the reject box. That's counted as a 10 and called exact, against rule 5. The payout was right.

### For the owner to decide
Each of these was seen. The first three fall in the README's gap that sensors never lie, and used a provider that changes one bit of the simulator's readings.
1. **Should a failed slot sensor hand out the stores?** Store fifteen 10s, and have the slot always read as empty. `pay(10)` moves all fifteen to the slot, opens the shutter on 150, and is refused with `no_change`. Selling a 20 at 10 shows the 150 and the 20, and gives `:deposit_returned`. Just one such reading, right after the first note lands, makes `pay(10)` show 20 and report 10 paid. These jobs have `has_lost_track`, but the money is already out.
2. **Should one wrong reading of the drum keep a canceled note?** Deposit a 20 and cancel, with the drum reading as empty in the call's second reading only. The 20 goes to the kiosk's store. The job says 0 of 20 returned, without `has_lost_track`.
3. **Should one wrong reading be believed elsewhere?** If a store reads as empty once after a move, its whole value goes to `uncertain`, and an open deposit is returned. If the slot's gate sensor reads as clear once under a note's last 100 mm, a give-back or a cancel reports that note as back, and opens the shutter with it on the path.
4. **Should one payout be able to empty a store into the reject box?** Store forty 10s, and restart with a thickness of 112 in place of 100, as a head that has drifted would also have it. The books load. `pay(10)` rejects all forty, one by one, and is refused with `no_change`.
5. **Should looking inside after a power cut cost a payout's notes?** With twenty 5s stored, cut the power 14,000 operations into `pay(100)`. Open and close the cover, and touch nothing. The recovery sends 19 good notes to the reject box, and 95 is `uncertain`.
6. **Should a confirm credit a drum that reads as empty?** Deposit a 50, then load and recover a second driver. Cancel by the first, take the 50, and confirm by the second. It credits 50 with `has_lost_track`. The README doesn't say to keep to one driver.
7. **Is a feeder's gap sure to stay under 600 mm?** The driver copes with 599, well past the 400 that it asks for. At 600 (`:extra(1, 728)`), `pay(10)` shows 20, and reports 10 paid with no warning.
