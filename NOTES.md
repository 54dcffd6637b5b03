# Notes

## Open questions
- **Does a late yes ever count?** The spec only says that it displaces nobody. Here it's honored if
  the time is still free, isn't on offer to someone else, and the client can still get there.
- **Are chairs shared?** Here the salon has one pool of chairs, and any client can use any of them.
- **Is a chair "freed time" for other stylists?** Here a cancellation is only filled with work for
  the stylist who lost it.
- **Who is offered a gap first?** Here it's whoever gives the stylist the most hands-on work in it,
  so a long service can go ahead of a client who has waited longer.

## Rules that must always hold
1. My stylist is never given two hands-on stages at once.
2. I have a chair for my whole visit, even while my color develops.
3. My booking moves only if I said yes to that very move, and haven't taken it back.
4. If I take an offer, I still have time to get to the salon.
5. Once I'm booked, nobody's yes takes my place, however late it comes.
6. The nearer the gap, the sooner an offer of it expires.
