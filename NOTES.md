# Notes

## Open questions
None.

## Rules that must always hold
Who may see and do what:
- A visitor can only join or sign in. Someone who has joined sees nothing of the club until an organizer admits them.
- Only an organizer admits, invites or suspends people, and sees their email addresses. Nobody changes their own role.
- A yes only covers the person or the trades that its question was about, and no late tick is saved without one.
- A name is given on joining or being invited. From then on only an organizer can change it, for anyone: themselves too, and someone who is still waiting.
- A member sees other gardeners' names, neighborhoods, introductions, reach and benches, whether their gardens have steps, and those of their posted jobs that the member could do.
- Only you can change your profile and your jobs. Nobody else sees a job that you haven't posted.
- Only the two people in a trade see it and its messages. An organizer doesn't.
- A message is shown as written by the person who sent it, and never changes.
- Your phone number is shown only to someone with whom you have a trade under way. They get your address and directions only if one of its jobs, done or not, takes place in your garden or at your bench.
- A member can't work out who needs step-free access, unless they say that their own garden has steps.
- What one member does brings any one other member at most 20 emails in a UTC day, whatever their kind, and across restarts.

Trades:
- Every job is offered at a height within its helper's stated reach, wherever it's done. A brought job is worked at the bench's height.
- Nobody who needs step-free access is offered a job in a garden that lacks it.
- Nobody is asked to bring a job to a garden that they can't enter, or to someone without a bench.
- A job's place never changes once its trade has been offered.
- Only jobs that their owner has posted for help can be traded.
- Each job belongs to at most one accepted trade. One that's in such a trade, or was done in one, isn't in any suggestion or waiting offer.
- Every trade is even, and help goes both ways. It lists each job once.
- A trade is only agreed once both people have accepted it, and its jobs never change after the first of them has.
- Only the two people in an agreed trade can tick its jobs off. Unless it has ended early, it's finished exactly when they're all ticked.
- A trade that has ended early is never under way again, or finished, and nothing in it is unticked.
- Only its two partners can tick a job late, and only within a week of when their agreed trade ended early. Nobody can if a suspension ended it.
- A late tick never marks as done, or changes, a job other than the one that was agreed.
- The person shown as having ticked or unticked a job is the one who did. Only the two partners see that.

## Other rules that a user would notice
- A name can't be blank or over 100 characters. Two people may share one.
- Heights are whole centimeters from 0 to 300, and a reach includes both of its ends.
- A profile may have one bench, whose height has to be within that profile's reach. Partners invites a member who has none to add one.
- A job's owner can mark that they could bring it to a helper and take it home again. Changing the mark is an edit like any other.
- A job that fits in its owner's garden is offered there. Otherwise it's offered at the helper's bench, if it's marked, the helper has a bench, and its owner can enter the helper's garden. A side may mix both kinds.
- Evenness, the best suggestion and the order of partners go by each job's own minutes and height, even if it's brought. Carrying counts as no minutes.
- Suggestions, offers and trades say of each brought job whose bench it goes to and who brings it, beside its own height. They give that bench's present height, and the height chart draws the job there. If there's no longer a bench, they give no height for it, and the chart leaves the job out.
- For a member who needs step-free access, "Nearly a match" says when the other's garden has steps.
- A job takes from 5 to 240 minutes, and neither side of a trade is over four hours.
- A trade is even if its two sides are within 10 minutes of each other, and within a quarter of the longer side.
- The suggested trade is the even one with the most work that its owners can't reach, then the closest to equal, and then the longest. A member can pick other jobs that fit, if the trade stays even.
- Partners are listed by how much they'd do that you can't reach, ten at a time.
- Earlier trades are listed twenty at a time, and messages fifty at a time. A suggestion says what became of it last time if it's one of your last twenty.
- Whether you need step-free access isn't shown to anyone, but a member who says that their garden has steps can work it out. They can post a job within your reach and see whether and where it's offered to you, or add a bench and see whether your marked jobs are offered at it, or, as your partner, read the warning that your trade would end.
- Two people have at most one offer waiting between them. If each accepts the same suggestion, with its jobs in the same places, it's agreed.
- Accepting a suggestion is refused if one of its jobs, or a job's place, has changed since it was shown. A bench's new height isn't a new place.
- A job can be in several offers. The first to be accepted gets it, and the others end.
- A brought job stops fitting if the bench is removed, or its owner can no longer enter that garden. It still fits if the bench's height changes, or if it could now be done in its owner's garden. A job that stops fitting in its place is never moved to the other.
- A change to your profile ends an agreed trade if an unfinished job no longer fits, and you're asked first. If other trades would end by the time you say yes, even with the same partner or one of the same name, you're told so and asked again, and nothing is saved until then. If none would, the profile is just saved. A tab from a release whose yes didn't say which trades it meant is told to reload.
- An offer ends if one of its jobs is edited, taken down or removed, or no longer fits. Offers don't expire.
- While a trade is under way, either partner can tick or untick any of its jobs, or call off the rest. A job can't be unticked if it no longer fits its helper in its place.
- Beside each job, the trade's screen says who last ticked or unticked it, which they did, and when, even after the trade has ended. It says nothing for a job that was never ticked, or for a tick from before these were saved. Ticking a job that's ticked, or unticking one that isn't, changes nothing.
- When a trade ends early, its jobs that weren't done can be traded again at once.
- The week for late ticks counts from when the trade ended. A tick doesn't extend it, and a later suspension doesn't shorten it. The trade's screen says until when, as long as there's a job to tick.
- A job that's ticked late is done like any other, and needn't still fit its helper. Any waiting offer that has it ends. The trade still says who ended it and when, and shows no contact details.
- A job can't be ticked late while another trade holds it. One that was taken down or removed can, for the agreed minutes, and a removed job isn't brought back.
- A job that's edited in any way after its trade ended is a different job, even if it's then edited back. The agreed one is ticked late as a removed job is, and the trade shows it in the agreed words. The edited job, and any offer or trade that has it, is untouched. Taking a job down, or saving it unchanged, isn't an edit. A job that was edited before this rule came in is still the same job.
- That edit ends the job's waiting offers like any other. Otherwise it's as if one job had been removed and another added: it's listed after the others of its height, and a form that's open on it in another tab can't be saved.
- The screen asks before a late tick. A tick from a screen that still shows the trade as under way is refused if it has ended meanwhile, since nobody was asked. That includes a tab from before late ticks existed.
- A trade that stopped fitting before benches were added has no record of whether it was agreed, so it only takes late ticks if one of its jobs is done.
- The last tick finishes a trade. For a week messages can still be sent, and either partner alone can undo a tick. That puts the trade under way again, so each sees the other's address as it is then, until it's finished again or called off. The week counts from when it first finished. A reopened trade's news says who unticked a job, and the other's email adds that contact details are shown again.
- An agreed trade with a brought job, done or not, takes messages for a week after it ends early, unless a suspension ended it. That week shows no contact details, and its message box doesn't ask for a day to be suggested. A later suspension doesn't shorten it, though whoever is suspended can't sign in. An offer or a trade that ends any other way takes no more messages.
- A member who has 100 or more jobs that aren't done, posted or not, can't add another or post a done one again. Nothing else is refused for that. So unticking a job can take someone over 100, and anyone who already has more keeps them.
- A job that's done stays on its owner's list, and can be posted again as a new job, which keeps its mark.
- Suspending someone signs them out, hides them from partners, and ends their offers and unfinished trades. Restoring them doesn't bring those back.
- Admit and Turn away each ask first, giving that person's name and email address. A no changes nothing.
- Someone whom an organizer invites doesn't wait to be admitted.
- People are emailed when they're admitted, offered a trade or sent a message, when their partner ticks a job late, and when someone else changes a trade's status. A message within an hour of the same person's last one, with no reply between, brings no email. Organizers are emailed when someone joins, without the name that was typed.
- After 20 emails in a day that one person has caused, the rest of theirs to that member are dropped, and never sent. What they did still goes through and shows on the screens. An email counts on the day that it's caused, even if the mail relay is down and it arrives later.
- Joining codes, password resets, invitations and welcomes are never counted, or dropped for that limit. The email to an organizer about a newcomer counts as the newcomer's, and one about a trade that a suspension ended counts as the organizer's.
