# Notes

## Open questions about the spec
- **How deep may a payout reach?** "What the stacked stores can reach" is read as a run of notes from the top of each store. The driver never moves a note aside to get at one beneath it.
- **Is the reject box also a cash box?** It's read as not being one, so a good note that no store has room for is handed back.
- **Should a restart finish a payout?** The customer may have left, so it doesn't. If the shutter had opened, the payout is reported as paid. Otherwise its notes are put back, and it's reported as not paid.

## Rules that must always hold
1. I'm shown a payout only when its verified notes total exactly what was asked for.
2. If I cancel a deposit, I get back the very notes that I put in.
3. A gate never moves with a note across it.
4. A note that the driver isn't sure of is never counted as paid, or credited.
5. The counts are honest: each is exact or says that it isn't, and no money drops out of the books.
6. Whenever the power fails, a restart clears the path and tells the kiosk what really happened.
7. A payout that the tops of the stores can make isn't refused for want of change.
