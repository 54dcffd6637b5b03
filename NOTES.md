# Notes

## Open questions
None.

## Rules that must always hold
1. My stylist is never given two hands-on stages at once.
2. I have a chair for my whole visit, even while my color develops.
3. My booking moves only if I said yes to that very move, and haven't taken it back, even when it
   makes room for me. The move has to be part of the offer that's taken.
4. If I take an offer, I still have time to get to the salon.
5. However many of us are offered a time, only one is booked. Once I'm booked, nobody's yes takes my
   place, however late it comes.
6. The nearer the gap, the sooner an offer of it expires.
7. Once I've passed up a time with a stylist, I'm not offered any part of it with that stylist again
   for the same request.
8. Passing up one time doesn't cost me a different time outside that gap, even in a cancellation
   that overlaps it.
9. My reply answers the text that I was sent, and no other question.
10. Unless my offer says that it's shared, no other client's offers or yeses take its time or its
    chair before it expires, however seldom the service asks for texts.
11. Quiet periods never leave me less time to reply than I'd have had without them.
12. Quiet periods don't change who is asked about a gap, or for what time, when the service asks for
    texts.
13. Listing my stylists or my windows in another order changes nothing.
14. Nobody is offered a time that moves my booking, if they'd fit at that time with me where I am.

## Other rules
- Rule 6 compares offers that are sent together, and "nearer" is measured to when someone has to set
  out. So an offer of a later gap can expire first, if its client or its neighbor has to leave home
  sooner. Two offers that are both at the policy's shortest or longest time expire together, unless
  one can't be put off as far. Two that the limit on putting off cuts short may expire together too.
- A late yes is honored if the time is still free, and the client can still get there. It wins over
  the shared questions that it competes with, whichever gap they're about, and gives way to all the
  other open ones. An open question for another of their own requests gives way to it, unless it's
  an offer that they could take as well. So an offer that isn't shared keeps its chair from a late
  yes, even at 1 at once.
- An open offer that gives way to a late yes is beaten for good, even if room comes free or there's
  a restart. A yes to it is unavailable, and the next `Advance` withdraws it, unless it has expired.
- The salon has one pool of chairs, and any client can use any of them.
- A gap is filled only with work for the stylist who lost it.
- A whole visit has to be inside one shift, so color can't develop over a stylist's break.
- A gap is offered to one client at a time, unless its questions are shared. A client has one offer
  at a time. Earlier gaps go first. What's left of a gap, including a new booking's pauses, is
  offered until the gap is over.
- A client's open offer of a far gap isn't withdrawn to make way for a nearer one, even overnight.
  Nor are they offered one while a neighbor is being asked to move for them.
- Two cancellations with one stylist are the same gap only for the time that they share. If they
  overlap, they take turns, the earlier first: neither is offered while the other has an open
  question.
- A visit needs some hands-on work inside the gap, and may run on into time that was already free.
- A gap goes first to whoever gives the stylist the most hands-on work in it. Between equal fits,
  one that needs no neighbor to be asked wins, and then the longest wait.
- An open question keeps its time and its chair from other offers, but not from the desk. If the
  desk takes them, the client is told. If it leaves one chair for two gaps' offers, both stay open,
  and the first yes gets it, shared or not. That's the desk's doing, and rule 10 doesn't cover it.
- A new plan has to fit whichever of the open questions get booked. A neighbor who's asked to move
  keeps both of their times meanwhile, but only one chair at a time.
- A client passes up an offer by saying no, even after it's withdrawn, or by letting it expire. They
  stay on the list. A no is final for that question.
- For that request, they aren't offered that gap again, or any visit with that stylist that overlaps
  the one they passed up, pauses included. No neighbor is asked to move for such a visit. One that
  starts just as the other ends doesn't overlap it.
- For a cancellation that overlaps that gap, they get their best fit among the visits that are
  wholly outside the gap, pauses included. So one that lies within the gap brings them no text. A
  visit for a cancellation that doesn't overlap the gap may still run on into it.
- A visit stays passed up until it would have ended, across restarts. Once its gap is over, and any
  that overlap it, a reply to its offer is treated as one to an unknown question.
- A changed request starts afresh, and a client whose late yes found the time unavailable may be
  offered it again.
- Order and repeats among a request's stylists, or among its windows, aren't a change, even in an
  older save. Texts and booked plans give them sorted, with no repeats.
- Nobody is offered, or asked to move into, a time that they canceled.
- A request is dropped, with no text, once its last window has ended.
- A neighbor is asked only if the client doesn't fit otherwise, for the smallest move that adds work
  to the gap. Someone else's booking with another stylist is moved only to free a chair.
- Rule 14 goes for every question, even if its move is agreed already. It's judged when the question
  is sent, counting the room that other gaps' questions keep. Room that comes free later doesn't
  take the move out of it.
- The waiting client's own booking may be the one that's asked to move, whichever stylist it's with,
  and whether or not chairs are short. It's a neighbor like any other: they agree to the move, and
  then get the offer. If they pass that up, their yes to the move can still serve a later client.
- Each booking is asked to move at most once. The waiting client hears nothing until the neighbor
  agrees, and the neighbor moves only when a client is booked. Their yes serves later clients for
  whom the same move works.
- A neighbor who agreed is released as soon as no open question needs their move. They're told so,
  and aren't asked again. Nor is one whose question was withdrawn before they replied.
- A booking that the desk has put off may be asked to move again, once the time that it was asked
  about has passed and that gap is over. The service can prevent it with `MayAsk`.
- A neighbor's late yes counts, if there's still time to travel. On time or late, their yes is
  refused as unavailable if their booking has changed or gone.
- Someone who replies again after their yes was booked is told so only while they have a booking
  that starts at that time. If it's been canceled or moved since, they're told it's unavailable.
- A service has a hands-on stage, and its stages are whole minutes with no breaks between them. A
  service, a journey and each of the policy's times are at most a day, which bounds the search.
- A save is refused if its question ids don't rise, or aren't from 1 to its count of questions
  sent, or if a question's visit would start once its gap is over.

## Shared questions
- The policy says how many questions a gap may have open at once, from 0 to 10, and what's near,
  from 0 minutes to a day. A gap is near if it starts within that time, inclusive, or has begun.
- With 2 or more at once, every question that's sent about a near gap is shared, even a lone one or
  a request to move. Its texts say so, and neither the policy nor a restart changes that. Questions
  in older saves aren't shared.
- While a near gap's open questions are all shared, and fewer than the policy allows, it gets extra
  offers. Lowering the number withdraws nothing.
- Two visits compete if they need the same stylist's hands at the same moment. A question's visit is
  its waiting client's, and not that of a neighbor whom it would move.
- An extra offer competes with every open question of its gap, and adds at least three quarters as
  much work to the gap as the best of them. Work that a move takes out of the gap, or brings in,
  counts on both sides. Among such plans the usual ranking picks, and each has its own expiry.
- A request to move counts as one of its gap's open questions, and is only sent for a gap that has
  none. A move that's been agreed may serve several of the gap's offers.
- An extra offer has to fit beside all the open questions but its own gap's. At any moment, a gap's
  questions keep as many chairs as the neediest of them.
- Every near gap gets its first question before any gets extras, and the other gaps come last. At
  each step, earlier gaps go first, and take all that they can.
- The first yes that can be booked wins. The next `Advance` withdraws the other questions, and a yes
  to one of those offers is unavailable even before that. Their clients haven't passed anything up,
  and keep their places.
- Until that `Advance`, the others are open questions like any other. They keep their room from a
  late yes, one that expires is passed up, and a neighbor can still agree, and is then released.
- If a winner who replied in time cancels before that `Advance`, the other offers stand again. But
  one is beaten for good if the winner's move has a neighbor in the salon during any of its visits.

## Quiet periods
- The policy has a list of quiet periods, which is empty by default. Each includes its start but not
  its end. They may overlap or touch, and come in any order. One that doesn't end after it starts is
  refused.
- Quiet time counts toward the time that's left, from which the time to reply is worked out. But it
  doesn't use up the time to reply, so the expiry is put off. That goes for offers, shared or not,
  and for requests to move. Time that runs out just as a quiet period starts isn't put off.
- There's a limit on putting off. Count the time that isn't quiet, from when the question is sent
  until someone has to set out, or for a request to move, until the shortest time to reply before
  that. The expiry goes no further than the first moment at which half of that has passed, rounded
  down to a second. Rule 11 wins over the limit, so a question may expire while it's quiet.
- A text gives the expiry as it's been put off. Changing the quiet periods doesn't change a question
  that's been sent.
- Holding texts back is the service's job. If it asks for texts during a quiet period, it gets them,
  and their clock starts when the quiet ends. Replies are handled at any hour.
