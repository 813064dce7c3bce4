# Reviews

## 2027-01-09, after late ticks (4982a86)
One bug was found, and it's older than late ticks. Ann, Bo, Cy and their jobs are as in the ticket "Count work that wasn't ticked in time".

### Tried
- **In scenes, through the page:** a late tick with a lost reply, offline, and after a double click; the week running out on an open screen; a bench raised and then removed under two open screens; a tick and an untick that cross; two tabs whose profile edits clash; two organizers who suspend each other at once; and the longest names, titles and notes on a phone.
- **On the built server, with 150 members who each have 100 of the longest jobs:** the first ten partners took 0.26 s, and were 5.7 MB. Both partners ticked all 31 jobs of a called-off trade at once, each counted once, and the trade was the same after `kill -9`. Late ticks from a visitor, another member and an organizer were refused. So were inviting an address that's in use, withdrawing a real member, and impossible page sizes.
- **Not tried:** a real mail relay, and stores from earlier releases.

### Bugs
**1. A yes to the profile warning ends a trade that it wasn't about, if the partner's name is the same.**
1. Ann and Bo agree Pots for Vines, and Vines is ticked.
2. Ann posts Baskets (200 cm, 60 minutes), Bo posts Sowing (45 cm, 60 minutes), and Ann offers him that trade.
3. Ann changes her lowest height to 60 cm and saves. She's asked "End a trade that's under way? A job in your trade with Bo would no longer fit." That's the first trade, since the second is only an offer.
4. While the question is open, Bo ticks Pots, which finishes the first trade, and accepts the offer.
5. Ann clicks "Save and end it".

She should be asked again. NOTES.md says "Your yes only covers the trades that you were warned of. If they've changed meanwhile, you're asked again."

Instead the profile was saved with no second question, and the newly agreed trade ended for good. The same happened with two different partners who share a name: the first called off the trade that she was warned of, the second accepted her offer, and her yes ended the second's trade.

### For the owner to decide
Each of these was seen, and is as README.md or NOTES.md describes it.
- **A late tick can mark a different job as done.** After Bo called their trade off, Ann edited Vines into "Clear gutter" (210 cm, 35 minutes) and offered it to Cy. Bo ticked Vines late. Ann's list then showed "Clear gutter" as done, which she can't edit or remove, and her offer to Cy ended with "One of its jobs went into another trade." She can post it again.
- **A helper can lose their minutes to a new trade.** Ann called off her trade with Bo and agreed Vines with Cy. Bo's late tick of Vines was then refused. The app suggests a finished but unticked job again at once, so this needs no ill will.
- **In a dispute, a late tick is the last word.** Ann ticked Pots, Bo unticked it and called the trade off, and Ann ticked it late. The screen then says only "Ticked by Ann". Bo can't undo it, and can't write to her unless the trade had a brought job.
- **A reopened trade shows an address with no time limit, and its email doesn't say so.** Six days after their trade finished, Ann changed her address and Bo unticked a job. Twenty days later he could still read the new address. Her only email said "About your trade with Bo: You've both accepted."
- **Any member can find out who needs step-free access.** It takes saying that their own garden has steps, and posting one job. A five-minute job at 100 cm was shown as one that Bo could do and Ann couldn't, though both reach that height.

## 2027-01-09, a second look at the same code (76d6be7)
This looked where the review above didn't: upgrades, mail, accounts and a real browser. One small bug was found, which needs a tab that stays open across an upgrade. The code hasn't changed, so the bug above is still open.

### Tried
- **Upgrades:** stores that four earlier builds saved (5d08053, d7f2770, b5dacad and 1527336), each killed with mail still queued and ten trades in different states. Jobs, messages and the queued mail came through, the minutes were right, and late ticks were taken just where NOTES.md says. A store that's cut short is refused at the start. A release still builds from a clean checkout.
- **Mail, over SMTP to a local relay:** accented and mixed-case addresses, names with line breaks or 100 emoji, a slash or a path after SITE_URL, and refused or deferred recipients, who held up nobody else.
- **Accounts:** joining with an address that's invited, taken or suspended; two organizers who demote each other at once, 60 times; and restarting with ADMIN_EMAIL set to someone who is demoted, suspended, waiting or an ordinary member.
- **In Chromium:** double clicks and taps, saying no to a late tick, Back after signing out, someone else signing in once a session has ended, and five screens at 340 pixels wide.
- **In scenes:** bench heights such as "75cm", quick ticks and switches over a slow network, and a trade that's agreed or called off under an open form or question.
- **150 members with 100 short jobs each, and 1,500 waiting offers:** listing partners, saving a profile and accepting each took under 0.2 s. Sending a message took 0.05 s with twelve Partners screens open.
- **Not tried:** a relay with TLS or a login, the Docker image, backups, and a screen reader.

### Bugs
**1. A tab from before the late-ticks release can make a tick final without asking.**
1. On the build before late ticks (1527336), Ann and Bo agree Pots for Vines. Ann opens the trade's screen, and her device goes offline.
2. The server is upgraded to this build, on the same data. Bo calls the trade off.
3. Ann's screen still says "Under way", with a notice that it couldn't be brought up to date. She ticks Pots, and is back online a second later.

The tick should be refused. NOTES.md says "A tick from a screen that still shows the trade as under way is refused if it has ended meanwhile, since nobody was asked."

Instead it was saved as a late tick, which nobody can undo, and she was asked nothing. With a tab from this build, the same steps gave "This trade has just ended. If the job was done, tick it again." An old tab that stayed online showed the trade as ended, with nothing to tick.

### For the owner to decide
Each of these was seen.
- **Once a trade has been reopened, its last tick can be final with no question.** Ann and Bo finished a trade, and he unticked Vines at once. Ten days later he ticked it. He wasn't asked, the tick couldn't be undone, and the conversation closed that moment, since the week counts from when it first finished. A late tick is no more final, and does ask.
- **A helper can lock in a tick.** Bo ticked Vines in a trade that was under way, and lowered his reach to 180 cm, which brought no warning. Ann's untick was then refused with "That job has to stay ticked".
- **Removing a job doesn't take back its notes.** Ann posted Vines with "Gate code 4711". Bo offered her a trade and withdrew it, and she removed the job. Twenty days later he could still read the code in that offer, which she had never accepted.
- **Declining doesn't stop someone writing.** Ann declined Bo's offer, which closed its conversation. He offered again, and could write again. She can't block him, and an organizer can't read what he wrote.
- **A slow double tap on Admit admits the next person too.** Their row moves up under the finger, and nothing is asked. Taps 0.4 s apart admitted one newcomer, and taps 0.65 s apart admitted two.
- **Mail doesn't outlast a long outage of the relay.** An offer's email and a welcome both arrived after 48 hours down, and neither did after 80. Stet's queue gives up after three days, which README.md and NOTES.md don't say. NOTES.md says that welcomes are "never counted or dropped", though that line is about the daily limit.
