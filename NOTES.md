# Notes

## Open questions
None.

## Rules that must always hold
Who may see and do what:
- A visitor can only join or sign in. Someone who has joined sees nothing of the club until an organizer admits them.
- Only an organizer admits, invites or suspends people, and sees their email addresses. Nobody changes their own role.
- A name is given on joining or being invited. From then on only an organizer can change it, for anyone: themselves too, and someone who is still waiting.
- A yes only covers the person or the trades that its question was about, and no late tick is saved without one.
- A member sees other gardeners' names, neighborhoods, introductions, reach and benches, whether their gardens have steps, and those of their posted jobs that the member could do. They can't work out who needs step-free access, unless they say that their own garden has steps.
- Only you can change your profile and your jobs. Nobody else sees a job that you haven't posted.
- Only the two people in a trade see it, its ticks and its messages. An organizer doesn't.
- A message, a tick or an untick is shown as made by the person who made it, and a message never changes.
- Your phone number is shown only to someone with whom you have a trade under way. They get your address and directions only if one of its jobs, done or not, takes place in your garden or at your bench.
- What one member does brings any one other member at most 20 emails in a UTC day, whatever their kind, and across restarts.

Trades:
- Every job is offered at a height within its helper's stated reach. A brought job is worked at the helper's bench, so they have to have one.
- Nobody who needs step-free access is asked into a garden that lacks it, whether to do a job or to bring one.
- Only jobs that their owner has posted for help can be traded.
- Each job belongs to at most one accepted trade. One that's in such a trade, or was done in one, isn't in any suggestion or waiting offer.
- Every trade is even, and help goes both ways. It lists each job once.
- A trade is only agreed once both people have accepted it. Its jobs and their places never change after the first of them has.
- Only the two people in an agreed trade can tick its jobs off. Unless it has ended early, it's finished exactly when they're all ticked.
- A trade that has ended early is never under way again, or finished, and nothing in it is unticked.
- Only its two partners can tick a job late, within a week of when their agreed trade ended early, and not if a suspension ended it. A late tick never marks as done, or changes, a job other than the one that was agreed.

## Other rules that a user would notice
People:
- A name can't be blank or over 100 characters. Two people may share one.
- Admit and Turn away each ask first, giving that person's name and email address. Someone who is turned away and then restored is waiting again, and only someone who has been admitted can be made an organizer.
- Someone whom an organizer invites doesn't wait to be admitted. Withdrawing the invitation ends its link and frees their address.
- Suspending someone signs them out, hides them from partners, and ends their offers and unfinished trades. Restoring them doesn't bring those back.

Profiles and jobs:
- Heights are whole centimeters from 0 to 300, and a reach includes both of its ends.
- A profile may have one bench, at a height within its reach. Partners invites a member who has none to add one.
- A change to your profile ends an agreed trade if an unfinished job no longer fits, and you're asked first. If other trades would end by the time you say yes, even with the same partner, you're told so and asked again, and nothing is saved until then. If none would, the profile is just saved. A tab from a release whose yes didn't say which trades it meant is told to reload.
- A job takes from 5 to 240 minutes. Its title has up to 80 characters, and its notes up to 500.
- A job that's done stays on its owner's list, and can be posted again as a new job with the same details.
- A member who has 100 or more jobs that aren't done, posted or not, can't add another or post a done one again. Nothing else is refused for that, so unticking a job can take someone over 100.

Suggestions and offers:
- A trade is even if neither side is over four hours, and they're within 10 minutes of each other and within a quarter of the longer side.
- The suggested trade is the even one with the most work that its owners can't reach, then the closest to equal, and then the longest. A member can pick other jobs that fit, if the trade stays even. A suggestion says what became of it last time if it's one of your last twenty.
- Partners are listed by how much they'd do that you can't reach, ten at a time. For a member who needs step-free access, "Nearly a match" says when the other's garden has steps.
- Accepting a suggestion is refused if one of its jobs, or a job's place, has changed since it was shown.
- Two people have at most one offer waiting between them. If each accepts the same suggestion, with its jobs in the same places, it's agreed.
- A job can be in several offers. The first to be accepted gets it, and the others end. An offer also ends if one of its jobs is edited, taken down, removed or ticked late, or no longer fits. Offers don't expire.

Brought jobs:
- A job that its owner has marked as one they could bring is offered at the helper's bench, if it doesn't fit in its own garden. A side may mix both places. Evenness, the best suggestion and the order of partners go by the job's own minutes and height, and carrying counts as no minutes.
- It stops fitting if the bench is removed, or its owner can no longer enter that garden. It still fits if it could now be done at home, and a bench's new height isn't a new place.
- Suggestions, offers and trades say whose bench it goes to and who brings it, beside its own height. They give that bench's present height, and the height chart draws the job there. If there's no longer a bench, they give no height for it, and the chart leaves the job out.

Ticks:
- While a trade is under way, either partner can tick or untick any of its jobs, or call off the rest. A job can't be unticked if it no longer fits its helper in its place. Ticking a job that's ticked, or unticking one that isn't, changes nothing.
- Beside each job, the trade's screen says who last ticked or unticked it, which they did, and when, even after the trade has ended. It says nothing for a tick from before these were saved.
- For a week from when a trade first finished, either partner alone can undo a tick. That puts it under way again, so each sees the other's address as it is then, until it's finished again or called off. Its news says who unticked a job, and the other's email adds that contact details are shown again.
- When a trade ends early, its jobs that weren't done can be traded again at once. Earlier trades are listed twenty at a time.

Late ticks:
- The screen says until when they're taken, as long as there's a job to tick, and asks before each. A tick from a screen that still shows the trade as under way is refused, since nobody was asked.
- A job that's ticked late is done like any other, and the trade still says who ended it and when. The job needn't still fit, and counts for the agreed minutes even if it was taken down or removed, though a removed job isn't brought back. It can't be ticked while another trade holds it.
- Editing one of those jobs in any way, in that week or after it, is like removing it and adding another, even if it's then edited back. The trade keeps the agreed words. The edited job is listed after the others of its height, and a form that's open on it in another tab can't be saved. Taking a job down, or saving it unchanged, isn't an edit.
- A trade that stopped fitting before benches were added has no record of whether it was agreed, so it only takes late ticks if one of its jobs is done.

Messages and mail:
- A message can't be blank or over 1,000 characters. They're listed fifty at a time.
- Partners can write while an offer waits or a trade is under way, and for a week from when it first finished. If an agreed trade has a brought job, done or not, they can also write in its week for late ticks, when the message box doesn't ask for a day to be suggested. A later tick or suspension doesn't move the end of that week.
- People are emailed when they're admitted, offered a trade or sent a message, when their partner ticks a job late, and when someone else changes a trade's status. A message within an hour of the same person's last one, with no reply between, brings no email. Organizers are emailed when someone joins, without the name that was typed, and someone who is suspended gets no such mail.
- An email counts towards the 20 on the day that it's caused, even if it arrives later. One about a newcomer counts as theirs, and one about a suspension as the organizer's. Those over the limit are never sent, though what was done still goes through and shows on the screens. Joining codes, password resets, invitations and welcomes aren't counted.
