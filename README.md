# High Jobs, Low Jobs

A partner finder for a gardening club. Members, including wheelchair users, say which heights they can work at and whether steps are a problem, and post the jobs that they'd like help with. The app suggests even trades between people who can do each other's jobs. Both accept, arrange a visit by message, and tick the jobs off. An organizer admits members.

    ADMIN_EMAIL=you@example.com ADMIN_PASSWORD=a-long-password stet run --watch

Open http://127.0.0.1:8081 and sign in with those, as the first organizer. Anyone else creates an account, with a code that `stet run` prints in place of mailing it, and waits for you to admit them under Club. The server also starts with no settings, but then nobody can be admitted. `stet run --watch` and the tests need Node 22.15 or later.

## What's proved
`stet prove` shows these for every mutation, including any that's added later. The server also refuses to save a change that breaks one.
- In an offer or a trade that's under way, every unfinished job is posted by its owner, is within its helper's reach, and is in a garden that they can enter. That stays true when a profile, a job or a membership changes.
- No job is in two accepted trades, and a job that's in one can't be edited or removed.
- A trade begins as its sender's own offer, with some work each way and sides that are even. Its jobs never change.
- Only the person who was offered a trade can make it agreed. Only its two partners can tick its jobs, call it off or add messages.
- Only a member can have a profile or jobs, and only they can change those or their contact details.

These are proved of the functions that decide them:
- The jobs that are picked out for two possible partners, and the trade that's suggested from them, are all posted, within reach and in a garden that the helper can enter. That the queries pass on just those is tested.
- Saved contact details are only opened for their owner, or for a partner whose trade is under way. Saved messages are only opened for that trade's partners.

The proofs take Stet's store and accounts on trust.

## What's only tested
- That a good offer goes through, and that a trade ends only when it has to.
- That a suggestion is even, is the best one, and is found whenever there is one. It's compared with a search of every choice. That it has no job from another trade is tested too.
- That only an organizer admits people, that a newcomer sees nothing of the club, and that private jobs, email addresses and other people's trades stay hidden.
- Every screen and email, and what happens in races, after lost replies and across crashes.

Run `stet prove --thorough` and `stet test --thorough --scripts` for all of it.

## Finding your way
NOTES.md has the rules in words. Start reading at src/state.stet, which has the data and the rules, and then src/fit.stet (who can do a job), src/trade.stet (how a trade moves on), src/matching.stet (the suggestion) and src/access.stet (who may see what). The screens are in site/src/, and share/ has what both sides use. After changing a saved type, run `stet accept`.

The page uses Stet's look, data table, dialogs, menus, toasts, avatars and relative times. It leaves widgets/range_slider, since a reach should be exact, and typing two numbers is easier than dragging two small thumbs with unsteady hands. It leaves widgets/tabs, so that an offer which needs an answer is never behind one.

## Putting it online
Stet's pages are experimental, and `stet doc KNOWN.pages` lists their known bugs.

For a hosting service, run `stet release --verify --target x86_64-linux-gnu` and then `stet deploy docker`, which adds a Dockerfile and out/backup. Ship everything in out/, and give it these settings. `stet doc DEPLOY BACKUPS` has the rest.
- HOST=0.0.0.0 serves other machines, and PORT is 8080 by default. HOSTS lists the names that people call it by, separated by commas, such as notes.example.com or a router's nas.lan or nas.fritz.box. The server refuses any other, apart from an address or a local name such as localhost.
- STET_BEHIND_PROXY=https says that a proxy in front of it handles TLS. With no proxy, as on a local network, set it to `none`. Passwords and cookies then travel unencrypted.
- DATA is the folder that it saves in, which has to be on a disk that lasts. After the first start, set DATA_THERE=1, so that it won't start empty if that disk is missing. Back it up with `out/backup --from FOLDER --to NEW_FOLDER`, and never with cp.
- ADMIN_EMAIL and ADMIN_PASSWORD add an organizer. Use an address that's yours, since its mail can reset the password. If no organizer can sign in, a new address adds another. Any organizer can appoint, demote or suspend the others.
- SMTP is the mail relay's HOST:PORT, and SMTP_LOGIN is user:password@HOST if it needs a login. MAIL_FROM is the sender's address, and SITE_URL is where a mail's links lead. Nobody can join without mail.
