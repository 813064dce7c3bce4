# High Jobs, Low Jobs

A partner finder for a gardening club. Members, including wheelchair users, say which heights they can work at and whether steps are a problem, and post the jobs that they'd like help with. The app suggests even trades between people who can do each other's jobs. A job that can be carried, such as a tray of seedlings, is brought to the helper's bench if they couldn't do it where it is. Both accept, arrange a visit by message, and tick the jobs off. An organizer admits members.

Ticks are the partners' word, and the app doesn't settle disputes. Either partner can tick, untick or call a trade off. For a week after an agreed trade ends early, they can still tick what was done, but not untick it. Both see who last ticked or unticked each job, and when, but not what came before that. A job that's edited after its trade ended is a different job, and a late tick only counts the one that was agreed. So a job that was only corrected stays on its owner's list.

Two limits to know of:
- An earlier offer keeps a job's notes after the job is removed, so the other person can still read them there.
- Mail is given up after the relay has been down for three days. That includes welcomes.

To try it:

    ADMIN_EMAIL=you@example.com ADMIN_PASSWORD=a-long-password stet run --watch

Open http://127.0.0.1:8081 and sign in with those, as the first organizer. Anyone else creates an account, with a code that `stet run` prints in place of mailing it, and waits for you to admit them under Club. That's also where you change anyone's name, starting with your own, which is "Organizer". The server also starts with no settings, but then nobody can be admitted. `stet run --watch` and the tests need Node 22.15 or later.

## What's proved
The proofs are about what the server saves and sends. That the screens show it, and send back what you saw and chose, is only tested. The proofs take Stet's store and accounts on trust, and say nothing about a call that panics, or about rows that another release saved.

`stet prove` shows these for every change that the server can make, including any that's added later, starting from an empty club. The server also refuses to save a change that breaks one.

Jobs and trades:
- In an offer or a trade that's under way, every unfinished job is posted by its owner, and fits in its place. That stays true when a profile, a job or a membership changes.
  - A job in its owner's garden is within its helper's reach, and they can enter that garden.
  - A brought job is marked for that, its helper has a bench within their reach, and its owner can enter the helper's garden.
- A job belongs to at most one accepted trade. While it does, it can't be edited or removed, and isn't in any waiting offer. A trade that has ended early keeps only the jobs that are ticked in it.
- Every trade is even, has some work each way, and lists each job once. It begins as its sender's own offer, and its jobs and their places never change.
- Only the person who was offered a trade can accept it. Only its two partners can tick its jobs or call it off.
- Unless a partner ends it, an offer or a trade only ends early if one of them is suspended, or a job has changed, no longer fits or has gone into another trade.
- Only a trade's own jobs are ticked. Unless it has ended early, it's finished exactly when they all are.
- A finished trade is never reopened more than a week after it first finished.
- A trade is saved with who really gave it its status, when, and which status it had before.
- Each tick or untick is saved with who really did it, and when. Only the next one of that job replaces that record.
- Adding jobs never takes anyone over 100 that aren't done.

Once an offer or a trade has ended early:
- It's never under way again, or finished, and nothing in it is unticked.
- Only its two partners can tick a job late, only if it was agreed, and only for a week from when it ended. Until a job is ticked, its owner can still edit it, remove it or trade it again.
- If it takes late ticks, or did, the jobs that they'd mark as done are never edited in place. That an edit is saved as a different job, and that no later job gets a removed one's id, is only tested.
- It only takes messages if it was agreed and had a brought job, and only in that same week.
- If it's saved as ended by a suspension, it takes no ticks or messages. That the right cause is saved, for a suspension or any other, is only tested.

People and messages:
- Only a member can have a profile or jobs. Nobody can change someone else's profile, jobs or contact details.
- Once a name is saved, only an organizer can change or remove it. That each account is saved with one is only tested.
- Only a trade's partners can add messages. Each is saved with who really sent it and when, and is never changed.
- The day's count of the emails that one person has caused another is never lowered or removed.

The rest are proved of today's code, so a query or a mutation that's added later may not be covered:
- Only an organizer can admit, invite, promote, suspend or restore someone. The first organizer comes from the settings.
- Suspending someone ends their offers and unfinished trades, and restoring them lifts the suspension. That these also stop and allow signing in is only tested.
- For each partner who's listed, a member is sent exactly the jobs that fit and belong to no accepted trade. Each is in its owner's garden if it fits there, and otherwise at the helper's bench.
- A trade is suggested whenever some choice of those jobs is even, and it's the best such choice, as NOTES.md defines that.
- Accepting a suggestion saves just the jobs and places that the member accepted, even if their partner's offer was already waiting.
- Saving a profile leaves every agreed trade as it was, apart from those whose ids came with it. That the page only sends those that it asked about, and got a yes to, is only tested.
- A tick changes nothing in a trade that has ended early unless its request says yes, and no tick changes a job's words or whether it's posted. That the page only says yes once you have is only tested.
- The function that emails a member about someone else's doings queues that person's first 20 in a UTC day, and drops the rest. That all mail about trades and messages goes through it, with the saved counts, is only tested.
- Each tick that a partner is sent says truly whether it was theirs, and when. That none is left out is only tested.
- If you say that your garden is step-free, nothing that you look up depends on whether another member needs step-free access. **But any member can say that their garden has steps, and can then work it out** from which jobs are offered, and where. The proof doesn't cover what earlier trades, replies to changes, emails or timing give away, or the organizers' list of people. src/privacy.stet has the exact terms.
- Contact details are only read for their owner, or for a partner whose trade is under way. That includes a finished trade that either partner has reopened, for as long as it stays open.
- That partner gets no address or directions unless one of the trade's jobs is in that person's garden or at their bench. That they then do get them, and always get the phone number, is only tested.
- Only a trade's partners can read its messages.
- The functions that fetch a member's trades and jobs give only their own. That every query uses them is only tested.

## What's checked as it runs
- A profile whose bench is outside its own reach is refused as the request is read.
- Nobody changes their own role, and only an organizer saves a name for someone else's new account.
- A new release won't start on saved trades that are uneven, list a job twice, have wrong ticks, no longer fit, or offer a job that's taken.

## What's only tested
- That a fair offer, answer, tick or edit goes through, and is saved as it was asked for. Three gardeners take random steps, and the server is compared with a plain model.
- Which partners are listed, and in what order.
- That a newcomer sees nothing of the club, and that private jobs, email addresses and other people's trades stay hidden.
- That no mutation's reply gives away who needs step-free access, unless the caller says that their own garden has steps. NOTES.md has what they can then learn.
- That Admit and Turn away ask first, and that a yes only covers that person. It's the page that asks, so a tab that was opened before it did still doesn't, until it's reloaded.
- That the profile warning is given again if other trades would end, and that a yes to it goes through.
- That a trade's news says what last happened to it, and that you're mailed when reopening one shows your contact details again.
- That a message goes through in the week for getting pots back.
- That a late tick goes through in its week, counts in both partners' minutes and is mailed, and that the screen asks first.
- That no screen keeps growing with the offers and messages that someone sends you.
- That an organizer can rename anyone, that someone with fewer than 100 jobs can add one, and that stores from before the limits and before benches still open.
- Every screen and email, and what happens in races, after lost replies and across crashes.

Run `stet prove --thorough` and `stet test --thorough --scripts` for all of it. Only a release insists that the access test reaches every route, so also run slow/release.sh, which makes one from a clean checkout.

## Finding your way
NOTES.md has the rules in words. Start reading at src/state.stet, which has the data, src/rules.stet, which says how it may change, and src/promises.stet, which defines what's proved of jobs and trades. Then read src/fit.stet (who can do a job, and where), src/trade.stet (how a trade moves on), src/matching.stet (the suggestion) and src/access.stet (who may see what). The screens are in site/src/, and share/ has what both sides use. After changing a saved type, run `stet accept`.

The page uses Stet's look, data table, dialogs, menus, toasts, avatars and relative times. It leaves widgets/range_slider, since a reach should be exact, and typing two numbers is easier than dragging two small thumbs with unsteady hands. It leaves widgets/tabs, so that an offer which needs an answer is never behind one.

## Putting it online
Stet's pages are experimental, and `stet doc KNOWN.pages` lists their known bugs.

For a hosting service, run `stet release --verify --target x86_64-linux-gnu` and then `stet deploy docker`, which adds a Dockerfile and out/backup. Ship everything in out/, and give it these settings. `stet doc DEPLOY BACKUPS` has the rest. Without Stet's extra tools, the release is still built, and says that it wasn't verified.
- HOST=0.0.0.0 serves other machines, and PORT is 8080 by default. HOSTS lists the names that people call it by, separated by commas, such as notes.example.com or a router's nas.lan or nas.fritz.box. The server refuses any other, apart from an address or a local name such as localhost.
- STET_BEHIND_PROXY=https says that a proxy in front of it handles TLS. With no proxy, as on a local network, set it to `none`. Passwords and cookies then travel unencrypted.
- DATA is the folder that it saves in, which has to be on a disk that lasts. After the first start, set DATA_THERE=1, so that it won't start empty if that disk is missing. Back it up with `out/backup --from FOLDER --to NEW_FOLDER`, and never with cp.
- ADMIN_EMAIL and ADMIN_PASSWORD add an organizer. Use an address that's yours, since its mail can reset the password. If no organizer can sign in, a new address adds another. Any organizer can appoint, demote or suspend the others.
- SMTP is the mail relay's HOST:PORT, and SMTP_LOGIN is user:password@HOST if it needs a login. MAIL_FROM is the sender's address, and SITE_URL is where a mail's links lead. Nobody can join without mail.
