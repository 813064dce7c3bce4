# Notes

## Open questions
- **How even is "even"?** The brief doesn't say. Here the two sides are within 10 minutes of each other, and within a quarter of the longer side. Demanding equal minutes would leave most pairs with no trade.
- **What happens to an agreed trade when someone's reach or garden changes?** Here it ends if an unfinished job no longer fits, and they're asked first. Refusing the change would make people keep an untrue profile.
- **May a job be traded again after its trade is called off?** Here it may if it wasn't done, since that trade no longer counts as accepted.

## Rules that must always hold
Who may see and do what:
- A visitor can only join or sign in. Someone who has joined sees nothing of the club until an organizer admits them.
- Only an organizer admits, invites or suspends people, and sees their email addresses.
- A member sees a possible partner's name, neighborhood, introduction and reach, and those of their posted jobs that the member could do.
- Only you can change your profile and your jobs. Nobody else sees a job that you haven't posted.
- Only the two people in a trade see it and its messages. An organizer doesn't.
- Your address and phone number are shown only to someone with whom you have a trade under way.

Trades:
- Nobody is offered a job outside their stated reach.
- Nobody who needs step-free access is offered a job in a garden that lacks it.
- Only jobs that their owner has posted for help can be traded.
- Each job belongs to at most one accepted trade.
- Every trade is even, and help goes both ways.
- A trade is only agreed once both people have accepted it, and its jobs never change after the first of them has.
- Only the two people in an agreed trade can tick its jobs off.
