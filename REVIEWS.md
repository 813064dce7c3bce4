# Reviews

## 2027-01-09, after late ticks (4982a86)
One bug was found, and it's older than late ticks. Ann, Bo, Cy and their jobs are as in the ticket "Count work that wasn't ticked in time".

### Tried
- **In scenes, through the page:** a late tick with a lost reply, offline, and after a double click; the week running out on an open screen; a bench raised and then removed under two open screens; a tick and an untick that cross; two tabs whose profile edits clash; two organizers who suspend each other at once; and the longest names, titles and notes on a phone.
- **On the built server, with 150 members who each have 100 of the longest jobs:** the first ten partners took 0.26 s, and were 5.7 MB. Both partners ticked all 31 jobs of a called-off trade at once, each counted once, and the trade was the same after `kill -9`. Late ticks from a visitor, another member and an organizer were refused. So were inviting an address that's in use, withdrawing a real member, and impossible page sizes.
- **Not tried:** a real mail relay, and stores from earlier releases.

### Bugs
**1. A yes to the profile warning ends a trade that it wasn't about, if the partner's name is the same.**
1. Ann and Bo agree Pots for Vines, and Vines is ticked.
2. Ann posts Baskets (200 cm, 60 minutes), Bo posts Sowing (45 cm, 60 minutes), and Ann offers him that trade.
3. Ann changes her lowest height to 60 cm and saves. She's asked "End a trade that's under way? A job in your trade with Bo would no longer fit." That's the first trade, since the second is only an offer.
4. While the question is open, Bo ticks Pots, which finishes the first trade, and accepts the offer.
5. Ann clicks "Save and end it".

She should be asked again. NOTES.md says "Your yes only covers the trades that you were warned of. If they've changed meanwhile, you're asked again."

Instead the profile was saved with no second question, and the newly agreed trade ended for good. The same happened with two different partners who share a name: the first called off the trade that she was warned of, the second accepted her offer, and her yes ended the second's trade.

### For the owner to decide
Each of these was seen, and is as README.md or NOTES.md describes it.
- **A late tick can mark a different job as done.** After Bo called their trade off, Ann edited Vines into "Clear gutter" (210 cm, 35 minutes) and offered it to Cy. Bo ticked Vines late. Ann's list then showed "Clear gutter" as done, which she can't edit or remove, and her offer to Cy ended with "One of its jobs went into another trade." She can post it again.
- **A helper can lose their minutes to a new trade.** Ann called off her trade with Bo and agreed Vines with Cy. Bo's late tick of Vines was then refused. The app suggests a finished but unticked job again at once, so this needs no ill will.
- **In a dispute, a late tick is the last word.** Ann ticked Pots, Bo unticked it and called the trade off, and Ann ticked it late. The screen then says only "Ticked by Ann". Bo can't undo it, and can't write to her unless the trade had a brought job.
- **A reopened trade shows an address with no time limit, and its email doesn't say so.** Six days after their trade finished, Ann changed her address and Bo unticked a job. Twenty days later he could still read the new address. Her only email said "About your trade with Bo: You've both accepted."
- **Any member can find out who needs step-free access.** It takes saying that their own garden has steps, and posting one job. A five-minute job at 100 cm was shown as one that Bo could do and Ann couldn't, though both reach that height.
