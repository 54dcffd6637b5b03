# Notes

## Open questions
None.

## Rules that must always hold
1. My stylist is never given two hands-on stages at once.
2. I have a chair for my whole visit, even while my color develops.
3. My booking moves only if I said yes to that very move, and haven't taken it back, even when it
   makes room for me. The move has to be part of the offer that's taken.
4. If I take an offer, I still have time to get to the salon.
5. However many of us are offered a time, only one is booked. Once I'm booked, nobody's yes takes my
   place, however late it comes.
6. The nearer the gap, the sooner an offer of it expires.
7. Once I've passed up a time with a stylist, I'm not offered any part of it with that stylist again
   for the same request.
8. Passing up one time doesn't cost me a different time outside that gap, even in a cancellation
   that overlaps it.
9. My reply answers the text that I was sent, and no other question.
10. Unless my offer says that it's shared, no other client's offers or yeses take its time or its
    chair before it expires, however seldom the service asks for texts.
11. Quiet periods never leave me less time to reply than I'd have had without them.
12. Quiet periods don't change who is asked about a gap, or for what time, when the service asks for
    texts.
13. Listing my stylists or my windows in another order changes nothing.
14. Nobody is offered a time that moves my booking, if they'd fit at that time with me where I am.

## Other rules
A *gap* is a canceled visit's time. A *question* is an offer, or a request that a neighbor move, and
its *plan* is the waiting client's visit with any move. Two plans *compete* if their waiting clients
need the same stylist's hands at the same moment.

### Who is offered a gap
- A gap is filled only with work for the stylist who lost it. A visit needs some hands-on work
  inside the gap, and may run on into time that was already free. What's left of a gap, including a
  new booking's pauses, is offered until the gap is over.
- A whole visit has to be inside one shift, even if the next shift touches it, so color can't
  develop over a stylist's break. The salon has one pool of chairs, which any client can use.
- A gap goes first to whoever gives the stylist the most hands-on work in it. Between equal fits,
  one that needs no neighbor to be asked wins, and then the longest wait.
- Earlier gaps go first. When near gaps are shared, each of those gets its first question, then each
  in turn takes all the extra offers that it can, and the other gaps come last.
- Two cancellations with one stylist are the same gap only for the time that they share. If they
  overlap, they take turns: neither is offered while the other has an open question.
- A client with an open offer, or for whom a neighbor is being asked to move, is offered nothing
  else. That question isn't withdrawn to make way for a nearer gap, even overnight.
- A new plan has to fit whichever of the other gaps' open questions get booked. At any moment, a
  gap's questions keep as many chairs as the neediest of them. A neighbor who's asked to move keeps
  both of their times meanwhile, but only one chair at a time.
- An open question doesn't keep its time or its chair from the desk, and rule 10 doesn't cover that.
  If the desk takes them, the client is told. If it leaves one chair for two gaps' offers, both stay
  open, and the first yes gets it, shared or not.

### Neighbors
- A neighbor is asked only if the client doesn't fit otherwise, for the smallest move that adds work
  to the gap. Rule 14 is judged when a question is sent, even if its move is agreed already, and
  counts the room that other gaps' questions keep. Room that comes free later doesn't take the move
  out of the plan.
- Someone else's booking with another stylist is moved only to free a chair. The waiting client's
  own booking may be moved whichever stylist it's with, and whether or not chairs are short. They
  then agree to the move like any neighbor, before they get the offer.
- Each booking is asked to move once, whether its client says no, says nothing, is released, or has
  the question withdrawn before they reply. Only one that the desk has put off may be asked again,
  once the time that it was asked about has passed and that gap is over. `MayAsk` prevents that.
- A neighbor's yes serves every later offer for which the same move works, even if the neighbor has
  passed up the first one themselves. They're released, and told so, as soon as no open question
  needs their move.
- A neighbor's yes counts, on time or late, if there's still time to travel. It's refused as
  unavailable if their booking has changed or gone.

### Shared questions
- Every question that's sent about a near gap is shared if the policy allows 2 or more at once, even
  a lone one or a request to move. Neither a new policy nor a restart changes that, or withdraws it.
  Questions in saves from before there was sharing aren't shared.
- A near gap gets extra offers while its open questions are all shared, and fewer than the policy
  allows. A request to move counts as one, and is only sent for a gap that has none.
- An extra offer competes with every open question of its gap, and adds at least three quarters as
  much work to the gap as the best of them. Work that a move takes out of the gap, or brings in,
  counts on both sides. Among such plans the usual ranking picks, and each has its own expiry.
- The first yes that can be booked wins, and a yes to one of the other offers is then unavailable.
  The next `Advance` withdraws them, and their clients keep their places and have passed nothing up.
  Until then they're still open: they keep their room from a late yes, one that expires is passed
  up, a neighbor can agree and is then released, and if the winner cancels they stand again, unless
  they're beaten.

### Replies
- A client *passes up* an offer by saying no, even after it's withdrawn, or by letting it expire.
  They stay on the list, and a no is final for that question. For that request they aren't offered:
  - any visit with that stylist that overlaps the one they passed up, pauses included, until that
    one would have ended. No neighbor is asked to move for such a visit. One that starts just as the
    other ends doesn't overlap it.
  - that gap again. For a cancellation that overlaps it, they get their best fit among the visits
    that are wholly outside the gap, so one that lies within the gap brings them no text. A visit
    for a cancellation that doesn't overlap the gap may still run on into it.

  All of that lasts across restarts. A changed request starts afresh, and a client whose late yes
  found the time unavailable may be offered it again.
- A *late yes* is honored if the time is still free, and the client can still get there. It wins
  over other clients' shared questions that it competes with, whichever gap they're about, and gives
  way to all their other open ones, even if it only needs their chair. It wins over its own client's
  open question, unless that's an offer for another request that they could take as well.
- An open offer is *beaten* if a late yes wins over it, or if it's shared and its gap's winner,
  replying in time, moves a neighbor into the salon during any of its visits. That's for good, even
  if room comes free or there's a restart. A yes to it is unavailable, and the next `Advance`
  withdraws it, unless it has expired.
- Someone who replies again after their yes was booked is told so only while they have a booking
  that starts at that time. If it's been canceled or moved since, they're told it's unavailable.
- Once an offer's gap is over, and any that overlap it, a reply to it is to an unknown question.

### Expiry
- Rule 6 compares offers that are sent together, and "nearer" is measured to when someone has to set
  out. So an offer of a later gap can expire first, if its client or its neighbor has to leave home
  sooner. Two offers that are both at the policy's shortest or longest time expire together, unless
  one can't be put off as far. Two that the limit on putting off cuts short may expire together too.
- The time that's left runs until someone has to set out, quiet time included. For a request to
  move, it stops the shortest time to reply before that, which is kept for the offer.
- Quiet time puts off every kind of question, and a text gives the expiry as it's been put off. Time
  that runs out just as a quiet period starts isn't put off. Changing the periods doesn't change a
  question that's been sent.
- The limit on putting off is the first moment at which half of the time that's left and isn't quiet
  has passed, rounded down to a second. Rule 11 wins over it, so a question may expire while it's
  quiet.
- The clock of a question that's sent during a quiet period starts when the quiet ends. Replies are
  handled at any hour.

### What's accepted and kept
- A request is dropped, with no text, once its last window has ended.
- Order and repeats among a request's stylists, or among its windows, aren't a change, even in an
  older save. Texts and booked plans give them sorted, with no repeats.
- A service has a hands-on stage, and its stages are whole minutes with no breaks between them. A
  service, a journey and each of the policy's times are at most a day, which bounds the search.
- A quiet period includes its start but not its end, and is refused unless it ends after it starts.
  Periods may overlap or touch, and come in any order.
- A save is refused if its question ids don't rise, or aren't from 1 to its count of questions
  sent, or if a question's visit would start once its gap is over.
