# Notes

## Open questions
- **Does a late yes ever count?** The spec only says that it displaces nobody. Here it's honored if
  the time is still free, isn't on offer to someone else, and the client can still get there.
- **Are chairs shared?** Here the salon has one pool of chairs, and any client can use any of them.
- **Is a chair "freed time" for other stylists?** Here a cancellation is only filled with work for
  the stylist who lost it.
- **Who is offered a gap first?** Here it's whoever gives the stylist the most hands-on work in it,
  so a long service can go ahead of a client who has waited longer.
- **Does a stylist's break end a shift?** Here a whole visit has to be inside one shift, so color
  can't develop over lunch.

## Rules that must always hold
1. My stylist is never given two hands-on stages at once.
2. I have a chair for my whole visit, even while my color develops.
3. My booking moves only if I said yes to that very move, and haven't taken it back.
4. If I take an offer, I still have time to get to the salon.
5. Once I'm booked, nobody's yes takes my place, however late it comes.
6. The nearer the gap, the sooner an offer of it expires.

## Other rules
- A gap is offered to one client at a time, and a client has one offer at a time. Earlier gaps go
  first. What's left of a gap, including a new booking's pauses, is offered until the gap is over.
- A visit needs some hands-on work inside the gap, and may run on into time that was already free.
- Between equal fits, one that needs no neighbor to be asked wins, and then the longest wait.
- An open question keeps its time from other offers, but not from the desk. If the desk takes it,
  the client is told.
- A client who says no or nothing stays on the list, and isn't offered that gap again for the same
  request. A no is final for that question.
- Nobody is offered, or asked to move into, a time that they canceled.
- A request is dropped, with no text, once its last window has ended.
- A neighbor is asked only if the client doesn't fit otherwise, for the smallest move that adds work
  to the gap. It may be another stylist's client, to free a chair.
- Each booking is asked to move at most once. The waiting client hears nothing until the neighbor
  agrees, and the neighbor moves only when a client is booked. Their yes serves later clients for
  whom the same move works, and they're told if nobody takes it.
- A neighbor's late yes counts, if there's still time to travel.
- A service has a hands-on stage, and its stages are whole minutes with no breaks between them. A
  service, a journey and each of the policy's times are at most a day, which bounds the search.
