# Notes

## Rules that must always hold
1. My stylist is never given two hands-on stages at once.
2. I have a chair for my whole visit, even while my color develops.
3. My booking moves only if I said yes to that very move, and haven't taken it back, even when it
   makes room for me.
4. If I take an offer, I still have time to get to the salon.
5. Once I'm booked, nobody's yes takes my place, however late it comes.
6. The nearer the gap, the sooner an offer of it expires.
7. Once I've passed up a time with a stylist, I'm not offered any part of it with that stylist again
   for the same request.
8. Passing up one time doesn't cost me a different time outside that gap, even in a cancellation
   that overlaps it.
9. My reply answers the text that I was sent, and no other question.

## Other rules
- "Nearer", in rule 6, is measured to when someone has to set out. So an offer of a later gap can
  expire first, if its client or its neighbor has to leave home sooner. Two offers that are both at
  the policy's shortest or longest time expire together.
- A late yes is honored if the time is still free, isn't on offer to someone else, and the client
  can still get there. An open question for another of their own requests gives way to it.
- The salon has one pool of chairs, and any client can use any of them.
- A gap is filled only with work for the stylist who lost it.
- A whole visit has to be inside one shift, so color can't develop over a stylist's break.
- A gap is offered to one client at a time, and a client has one offer at a time. Earlier gaps go
  first. What's left of a gap, including a new booking's pauses, is offered until the gap is over.
- A client's open offer of a far gap isn't withdrawn to make way for a nearer one.
- Two cancellations with one stylist are the same gap only for the time that they share. If they
  overlap, they're still offered to one client at a time between them, the earlier first.
- A visit needs some hands-on work inside the gap, and may run on into time that was already free.
- A gap goes first to whoever gives the stylist the most hands-on work in it. Between equal fits,
  one that needs no neighbor to be asked wins, and then the longest wait.
- An open question keeps its time from other offers, but not from the desk. If the desk takes it,
  the client is told.
- A new plan has to fit whichever of the open questions get booked. A neighbor who's asked to move
  keeps both of their times meanwhile, but only one chair at a time.
- A client passes up an offer by saying no, even after it's withdrawn, or by letting it expire. They
  stay on the list. A no is final for that question.
- For that request, they aren't offered that gap again, or any visit with that stylist that overlaps
  the one they passed up, pauses included. No neighbor is asked to move for such a visit. One that
  starts just as the other ends doesn't overlap it.
- For a cancellation that overlaps that gap, they get their best fit among the visits that are
  wholly outside the gap, pauses included. So one that lies within the gap brings them no text. A
  visit for a cancellation that doesn't overlap the gap may still run on into it.
- A visit stays passed up until it would have ended, across restarts. Once its gap is over, and any
  that overlap it, a reply to its offer is treated as one to an unknown question.
- A changed request starts afresh, and a client whose late yes found the time unavailable may be
  offered it again.
- Nobody is offered, or asked to move into, a time that they canceled.
- A request is dropped, with no text, once its last window has ended.
- A neighbor is asked only if the client doesn't fit otherwise, for the smallest move that adds work
  to the gap. Someone else's booking with another stylist is moved only to free a chair.
- The waiting client's own booking may be the one that's asked to move, whichever stylist it's with,
  and whether or not chairs are short. It's a neighbor like any other: they agree to the move, and
  then get the offer. If they pass that up, their yes to the move can still serve a later client.
- Each booking is asked to move at most once. The waiting client hears nothing until the neighbor
  agrees, and the neighbor moves only when a client is booked. Their yes serves later clients for
  whom the same move works.
- A neighbor who agreed is released as soon as no open question needs their move. They're told so,
  and aren't asked again.
- A booking that the desk has put off may be asked to move again, once the time that it was asked
  about has passed and that gap is over. The service can prevent it with `MayAsk`.
- A neighbor's late yes counts, if there's still time to travel. On time or late, their yes is
  refused as unavailable if their booking has changed or gone.
- Someone who replies again after their yes was booked is told so only while they have a booking
  that starts at that time. If it's been canceled or moved since, they're told it's unavailable.
- A service has a hands-on stage, and its stages are whole minutes with no breaks between them. A
  service, a journey and each of the policy's times are at most a day, which bounds the search.
- A save is refused if its question ids don't rise, or aren't from 1 to its count of questions
  sent, or if a question's visit would start once its gap is over.
