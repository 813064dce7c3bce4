# High Jobs, Low Jobs

This is a web app that helps the members of a gardening club to trade the jobs that they can't reach. Someone who gardens from a wheelchair might pot a neighbor's seedlings, while that neighbor ties up their vines.

Members say which heights they can work at and whether steps are a problem, and post the jobs that they'd like help with. The app suggests even trades between people who can do each other's jobs. A job that can be carried, such as a tray of seedlings, can be brought to the helper's bench. Both people accept the trade, arrange a visit by message, and tick the jobs off. An organizer decides who is admitted to the club.

## Running it
You need Stet, and Node 22.15 or later. Run this in the project's folder:

    ADMIN_EMAIL=you@example.com ADMIN_PASSWORD=a-long-password stet run --watch

Those two settings add the first organizer. The server starts without them too, but then nobody can be admitted. It saves the club in the folder data/, and prints each email in the terminal in place of sending it.

## From an empty club to a finished trade
In this example you play two people. Bo is the organizer, and can't bend. Ann uses a wheelchair.

1. Open http://127.0.0.1:8081, and sign in as you@example.com with the password a-long-password. Under **Club**, open the menu in the row named "Organizer", choose **Rename…**, and save the name Bo.
2. Open the same address in a private window, which will be Ann's. Choose **Create an account**, enter ann@example.com, the name Ann and the password another-password, and press **Join**. Copy the code from the email in the terminal, and press **Join** again.
3. As Bo, press **Admit** beside Ann under **Club**, and press **Admit** again when you're asked.
4. As each of them, fill in **Profile** from this table, and press **Save profile**. Then go to **My jobs**, press **Add a job**, fill in their job, and press **Add job**.

   | | Ann | Bo |
   |-|-|-|
   | Lowest | 40 cm | 100 cm |
   | Highest | 130 cm | 220 cm |
   | In other people's gardens | I need step-free access | I can manage steps |
   | From the street to your own plants | My garden or patio is step-free | My garden or patio is step-free |
   | What needs doing? | Tie up vines | Pot up seedlings |
   | Height | 190 cm | 80 cm |
   | Length | 40 minutes | 30 minutes |

5. As Ann, go to **Partners**. It suggests that she pots Bo's seedlings and he ties up her vines, since 30 and 40 minutes are close enough to be even. Press **Look at this trade**, and then **Accept and ask Bo**.
6. As Bo, go to **Partners**, press **See the offer**, and then **Accept this trade**. The trade is now under way.
7. As either of them, tick both jobs. The trade then says "Every job is done." Under **Trades**, Ann has given 30 minutes of help, had 40, and finished one trade.

## Limits to know of
- **Any member can work out who needs step-free access,** though it's never shown. They only have to say that their own garden has steps. They can then post a job within your reach and see whether and where it's offered to you, or add a bench and see whether your jobs are offered at it, or, as your partner, read the warning that your trade would end.
- Ticks are the partners' word, and the app doesn't settle disputes. Either partner can tick a job, untick it or call the trade off. Both see who last ticked or unticked each job, but not what came before that.
- For a week after an agreed trade ends early, its partners can still tick what was done. Such a *late tick* can't be undone. It only counts the job that was agreed, so a job that has been edited since stays on its owner's list, even if it was only corrected.
- An earlier offer keeps a job's notes after the job is removed, so the other person can still read them there.
- Mail is given up after the relay has been down for three days. That includes welcomes.
- It's the page that asks before admitting someone or turning them away. A tab from a release that didn't ask still won't, until it's reloaded.

## What's proved
`stet prove` shows that these hold for every input. The proofs are about what the server saves and sends. They take Stet's store and accounts on trust, and say nothing about a call that panics, or about rows that another release saved.

### For every change, including any that's added later
These are proved starting from an empty club. The server also refuses to save a change that breaks one.

Jobs and trades:
- In an offer or a trade that's under way, every unfinished job is posted by its owner, and fits in its place. That stays true when a profile, a job or a membership changes.
  - A job in its owner's garden is within its helper's reach, and they can enter that garden.
  - A brought job is marked for that, its helper has a bench within their reach, and its owner can enter the helper's garden.
- A job belongs to at most one accepted trade. While it does, it can't be edited or removed, and isn't in any waiting offer. A trade that has ended early keeps only the jobs that are ticked in it.
- Every trade is even, has some work each way, and lists each job once. It begins as its sender's own offer, and its jobs and their places never change.
- Only the person who was offered a trade can accept it. Only its two partners can tick its jobs or call it off.
- Unless a partner ends it, an offer or a trade only ends early if one of them is suspended, or a job has changed, no longer fits or has gone into another trade.
- Only a trade's own jobs are ticked. Unless it has ended early, it's finished exactly when they all are.
- A finished trade is never reopened more than a week after it first finished.
- A trade is saved with who really gave it its status, when, and which status it had before.
- Each tick or untick is saved with who really did it, and when. Only the next one of that job replaces that record.
- Adding jobs never takes anyone over 100 that aren't done.

Trades that have ended early:
- An offer or a trade that has ended early is never under way again, or finished, and nothing in it is unticked.
- Only its two partners can tick a job late, only if it was agreed, and only for a week from when it ended.
- If it takes late ticks, or did, its jobs are never edited under the ids that it has for them.
- It only takes messages if it was agreed and had a brought job, and only in that same week.
- If it's saved as ended by a suspension, it takes no ticks or messages.

People and messages:
- Only a member can have a profile or jobs. Nobody can change someone else's profile, jobs or contact details.
- Once a name is saved, only an organizer can change or remove it.
- Only a trade's partners can add messages. Each is saved with who really sent it and when, and is never changed.
- The day's count of the emails that one person has caused another is never lowered or removed.

### For today's code
A query or a mutation that's added later may not be covered by these.
- Only an organizer can admit, invite, promote, suspend or restore someone. The first organizer comes from the settings.
- Suspending someone saves a suspension, which ends their offers and unfinished trades. Restoring them removes it.
- For each partner who's listed, a member is sent exactly the jobs that fit and belong to no accepted trade. Each is in its owner's garden if it fits there, and otherwise at the helper's bench.
- A trade is suggested whenever some choice of those jobs is even, and it's the best such choice, as NOTES.md defines that.
- Accepting a suggestion saves just the jobs and places that the request names, even if the partner's offer was already waiting.
- Saving a profile leaves every agreed trade as it was, apart from those whose ids came with the request.
- A tick changes nothing in a trade that has ended early, unless its request says yes.
- No tick changes a job's words, or whether it's posted.
- The function that emails a member about someone else's doings queues an email if the day's count for those two is under 20, and adds one to that count. Otherwise it drops the email.
- Each tick that a partner is sent says truly whether it was theirs, and when it was made.
- If you say that your garden is step-free, nothing that you look up depends on whether another member needs step-free access. This doesn't cover earlier trades, replies to changes, emails, timing or the organizers' list of people. src/privacy.stet has the exact terms.
- Contact details are only read for their owner, or for a partner whose trade is under way. That includes a finished trade that either partner has reopened, for as long as it stays open.
- That partner gets no address or directions, unless one of the trade's jobs is in that person's garden or at their bench.
- Only a trade's partners can read its messages.
- The functions that fetch a member's trades and jobs give only their own.

## What's checked as it runs
These aren't proved, but the server checks them each time.
- A profile whose bench is outside its own reach is refused as the request is read.
- Nobody changes their own role, and only an organizer saves a name for someone else's new account.
- A new release won't start on saved trades that are uneven, list a job twice, have wrong ticks, no longer fit, or offer a job that's taken.

## What's only tested
Tests try these on examples and on random steps, and no proof covers them.

Jobs and trades:
- A fair offer, answer, tick or edit goes through, and is saved as it was asked for. Three gardeners take random steps, and the server is compared with a plain model.
- The right partners are listed, in the right order. Someone with fewer than 100 jobs can add one.
- A trade that ends early is saved with the right cause, and a trade's news says what last happened to it.
- A late tick goes through in its week, counts in both partners' minutes and is mailed. Until then, the job's owner can edit it, remove it or trade it again. An edit is saved as a different job, and no later job gets a removed one's id.
- A message goes through in the week for getting pots back.
- A partner is sent the last tick of every job, the other's phone number, and their address if there's a job to go there for.

People, privacy and mail:
- Each account is saved with a name, and an organizer can rename anyone. Someone who is suspended can't sign in until they're restored.
- A newcomer sees nothing of the club. Private jobs, email addresses and other people's trades stay hidden from every query.
- No mutation's reply gives away who needs step-free access, unless the caller says that their own garden has steps.
- All mail about trades and messages keeps to the daily limit, across restarts. You're mailed when reopening a trade shows your contact details again.

The page, and things going wrong:
- The screens show what the server sent, and send back what you saw and chose. The example above is one of those tests.
- The page asks before it admits someone, turns them away, ticks a job late or saves a profile that would end a trade. It only sends a yes for what you said yes to, and asks again if other trades would end.
- No screen keeps growing with the offers and messages that someone sends you.
- Races, lost replies and crashes leave the club in order, and clubs that were saved before the limit on jobs or before benches still open.

Run `stet prove --thorough` and `stet test --thorough --scripts` to check all of this. Only a release insists that the access test reaches every route, so also run slow/release.sh, which makes one from a clean checkout.

## Finding your way
NOTES.md has the rules in words, and AGENTS.md has advice for changing the code. Read the server in this order:
- src/state.stet has the data, and src/rules.stet says how each table may change.
- src/promises.stet defines what's proved of jobs and trades. src/mutation_proofs.stet and src/privacy.stet are proofs too, so nothing calls them.
- src/fit.stet says who can do a job and where, and src/trade.stet says how a trade moves on.
- src/matching.stet finds the suggestion, and src/access.stet says who may see what.

The screens are in site/src/, and share/ has what both sides use. The tests' gardeners and helpers are in src/helpers.tests. After changing a saved type, run `stet accept`.

The page uses Stet's look, data table, dialogs, menus, toasts, avatars and relative times. It leaves widgets/range_slider, since a reach should be exact, and typing two numbers is easier than dragging two small thumbs with unsteady hands. It leaves widgets/tabs, so that an offer which needs an answer is never behind one.

## Putting it online
Stet's pages are experimental, and `stet doc KNOWN.pages` lists their known bugs.

For a hosting service, run `stet release --verify --target x86_64-linux-gnu` and then `stet deploy docker`, which adds a Dockerfile and out/backup. Ship everything in out/, and give it these settings. `stet doc DEPLOY BACKUPS` has the rest. Without Stet's extra tools, the release is still built, and says that it wasn't verified.
- HOST=0.0.0.0 serves other machines, and PORT is 8080 by default. HOSTS lists the names that people call it by, separated by commas, such as notes.example.com or a router's nas.lan or nas.fritz.box. The server refuses any other, apart from an address or a local name such as localhost.
- STET_BEHIND_PROXY=https says that a proxy in front of it handles TLS. With no proxy, as on a local network, set it to `none`. Passwords and cookies then travel unencrypted.
- DATA is the folder that it saves in, which has to be on a disk that lasts. After the first start, set DATA_THERE=1, so that it won't start empty if that disk is missing. Back it up with `out/backup --from FOLDER --to NEW_FOLDER`, and never with cp.
- ADMIN_EMAIL and ADMIN_PASSWORD add an organizer. Use an address that's yours, since its mail can reset the password. If no organizer can sign in, a new address adds another. Any organizer can appoint, demote or suspend the others.
- SMTP is the mail relay's HOST:PORT, and SMTP_LOGIN is user:password@HOST if it needs a login. MAIL_FROM is the sender's address, and SITE_URL is where a mail's links lead. Nobody can join without mail.
