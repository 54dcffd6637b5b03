# Reviews
Nothing below is open. Bugs 1 to 3 are fixed, and questions 1 and 9 led to new rules in NOTES.md.
The owner has decided that the other questions stay as built, and README.md tells the service what
to do about 6, 10, 11 and 12.

## 2027-01-08, at 661cf9f
Two bugs were found, through a Go caller of the released library.

Nothing was wrong in the ticket's cases, the edges of a quiet period, empty, backward and endless
periods, a save cut at every byte, or 4,000 goroutines with a filler each. Nor was anything in
10,000 random nights and mornings with cancellations, restarts, strangers, and late and repeated
replies, most with no `Advance` from 21:00 to 08:00. Those checked hands, chairs, consent, travel,
that a no is final, and each expiry against a clock that counts every second.

### Bug 1: overnight, another client's yeses take the chair of an offer that isn't shared
Use the default policy, but quiet from Thursday 21:00 to Friday 08:00. There are two chairs, and
stylists 1, 2 and 3 work on Friday from 09:00 to 18:00. All visits are on Friday and all hands-on,
and everyone travels 20 minutes. N is booked with stylist 1 for 14:00-15:00, and may be asked to
move. D is booked with stylist 3 for 14:35-15:05, and may not. Each request's window is just the
time that it wants. `Advance` follows each step until 21:00, and is then skipped, as README.md says.

| When | What happens | The answer |
|-|-|-|
| Thu 17:00 | Stylist 2's 15:00-16:00 is canceled, and A wants it. | Offer 1, to A |
| 19:00 | Offer 1 expires. | No text |
| 20:00 | Stylist 1's 13:00-14:00 is canceled. A's second request wants 13:00-14:15 with stylist 1. | N is asked to move to 14:15 |
| 20:10 | N agrees. | Offer 3, to A, until Fri 09:10 |
| 20:30 | Stylist 3's 15:05-16:05 is canceled, and C wants it. | Offer 4, to C, not shared, until Fri 09:30 |
| 21:30 | A says yes to offer 1, late. | Booked |
| 22:00 | D cancels. It's reported, and leaves the calendar. | |
| 22:30 | A says yes to offer 3. | Booked, and N moves |
| Fri 07:30 | C says yes to offer 4, in time. | **Unavailable** |

**The right answer** is that C is booked, and only one of A's yeses is. By rule 10 in NOTES.md, no
other client's yes takes the chair of an offer that isn't shared, and the desk has booked nobody.
**The program** gives both chairs to A and N from 15:05 to 15:15. C is booked if D cancels before
21:30, or if `Advance` is called then.

### Bug 2: `Advance` takes minutes when a gap is too near for anyone to get to
Twelve stylists share 12 chairs, and work from 09:00 to 18:00 for 56 days. Each has a booking on
every hour, of 20 minutes hands-on, 15 unattended and 15 hands-on, whose client travels 20 minutes
and may be asked to move. That's the calendar of go/salon/size_test.go. Five hundred other clients
want any stylist at any time, and travel 45 minutes. Every tenth wants 180 hands-on minutes, and the
rest 20, 25 or 30. Some of the first day's 13:00 bookings are canceled. One `Advance` takes:

| Policy | Gaps | At 09:00, with an offer for each | At 13:15, with no text |
|-|-|-|-|
| The default | 12 | 0.2 s | **12 s** |
| `Step` = 1 | 1 | 0.3 s | **25 s** |
| `Step` = 1 | 3 | 1.4 s | **85 s** |
| `Step` = 1 | 12 | 3.6 s | **5 minutes** |

**The right answer** is no text, within a few seconds at most. Nobody can arrive before the gaps
end, README.md gives 0.4 s and 1.6 s for 60 gaps in a salon of this size, and it asks for a call
every minute. **The program** sends no text, but takes the times above. A `Reply` from another
goroutine waited for the whole call. With the default policy, the next minute's call took 11 s too.

### For the owner to decide
These are as README.md or NOTES.md has them, but could hurt someone. Each was seen in the ticket's
salon, with its quiet night.

1. **One silent client can now cost a morning gap.** This is wider than the open question in
   NOTES.md, since it happens even when the expiry isn't cut short. An offer of 10:20 that's sent to
   A at 20:59 expires at 09:59, and B is never asked. The same goes for 09:00 and 09:50, sent at
   20:30, both of which B is offered at 08:00 if there are no quiet periods. Should a put-off expiry
   leave time to ask someone else?
2. **An offer that's kept overnight hides a nearer gap from its client.** A alone is waiting, and is
   offered 14:00 at 20:30. Then 09:00 is canceled, and A never hears of it. With no quiet periods, A
   is offered it at 08:00.
3. **An old save can move a booking after a no.** A neighbor agrees at 20:05, and takes it back at
   23:00. If the save from the evening's last text is then restored, A's yes moves them. The comment
   on `Save` asks for one only with a text or a change to the calendar. An old save also uses ids
   again, so A's yes to a text about 14:00 booked 10:00. A save that's edited to say "agreed" counts
   as consent.
4. **The desk can take an offer's chair with no text.** If it leaves one chair for two gaps' offers,
   both stay open. The second yes is unavailable, though it's in time and its offer isn't shared.
5. **A neighbor's yes can be wasted.** A alone is waiting, and the neighbor agrees at 22:00 to make
   room at 14:00. An earlier cancellation comes in overnight, so at 08:00 A is offered that, and the
   neighbor is released. A says no at 08:05, and is never offered 14:00, as nobody is asked twice.

## 2027-01-08, at 47fd14f
This review looked where the one above didn't, again through a Go caller of the released library.
It found one more bug, a slow call, and no wrong answer. Bugs 1 and 2 weren't tried again.

Nothing was wrong on 16,000 random days with one to three chairs, shared offers, changed requests,
clients with several requests and bookings, services that begin or end unattended, and a desk that
books and moves visits. Nor was anything on 54,000 more with no `Advance` in three quiet hours.
Those checked hands, chairs, consent, rules 7 and 10, and that no neighbor is asked twice. Also fine
were 64-bit ids and the years 1970 and 9999 through a save, a save nested a million deep, and one
filler passed among 30,000 short-lived threads, whose memory stayed level. After three weeks in
which 8,820 offers went unanswered, `Advance` took under 3 s, and the 24 MB save was restored.

### Bug 3: `Advance` takes minutes while one offer covers two cancellations
Use bug 2's salon and its 500 waiting clients, but let every tenth want 120 hands-on minutes. On
each of the next 30 days, one stylist's 13:00 and 14:00 are both canceled, which makes 60 gaps. Call
`Advance` at 09:00 on the first day, and again at 09:01. Each pair gets one offer, for two hours.

| Policy | Pairs | At 09:00, with the offers | At 09:01, with no text | Those two with `MaxMove` = 0 |
|-|-|-|-|-|
| The default | 30 | **5.9 s** | **5.5 s** | 0.14 s and 0.08 s |
| `Step` = 1 | 1 | **4.8 s** | **4.4 s** | 0.02 s and 0.01 s |
| `Step` = 1 | 30 | **200 s** | **180 s** | 0.6 s and 0.25 s |

**The right answer** is the same texts, within a few seconds at most. They're just those that
`MaxMove` = 0 gives. README.md gives 0.4 s and 1.6 s for 60 gaps in a salon of this size with no
chair to spare, and asks for a call every minute. **The program** takes the times above, and replies
have to wait for it. Unlike in bug 2, every gap is over a day away, so everyone has time to travel,
and the offers stay open for two hours.

The default policy is slow in README.md's own salon with no chair to spare, too, once some services
are short. Take `withNoChairToSpare` from go/salon/size_test.go, put its 60 gaps a day later, and
use bug 2's waiting clients. `Advance` at 09:00 took **36 s** to send 53 texts, and over a minute on
a busy machine.

### For the owner to decide
NOTES.md allows each of these, but they could hurt someone. Each was seen with the default policy,
apart from the quiet night in the first.

6. **A neighbor can be moved overnight, and have to set out before they can be told.** N travels 45
   minutes, and agrees at 20:10 to come at 08:30 instead of 08:45. The offer that follows is put off
   to 07:45, and its client's yes at 07:00 moves N. N has to leave at 07:45, but no text goes out
   until 08:00. The request to move promises "we'll confirm it before you set out".
7. **A client who has been offered nothing can miss a near gap.** A alone is waiting. At 09:00 a
   neighbor is asked to make room for A next week, and doesn't reply. At 09:05, today's 10:30 is
   canceled. A fits it, but never hears of it, though they'd be offered it at once otherwise.
   NOTES.md says this only of a client's open offer.
8. **A neighbor who never said no is used up.** A and B both need the same 10-minute move. Five
   minutes after the neighbor is asked, A leaves the list. The neighbor is told there's no need,
   their yes a minute later is unavailable, and B is never offered the gap. If A just corrects their
   travel time instead, A loses the gap in the same way.
9. **The same request in another order counts as a changed one.** A says no to 14:00. The service
   reports A's request again, with its stylists as 2, 1 instead of 1, 2, and A is offered 14:00
   again. If A has an open offer, it's withdrawn. A service that lists them from a Go map would do
   this by chance.
10. **Windows that touch aren't joined.** A client who's free 09:00-14:30 and 14:30-18:00 isn't
    offered 14:00-15:00.
11. **One odd booking stops everything.** If a booking next week has no hands-on stage, as under a
    dryer, `Advance` and `Reply` return `ErrInvalid`, even for a neighbor's no. A stage of 0 minutes
    is refused too. The error doesn't say which booking it is.
12. **One wrong clock reading empties the filler.** After one `Advance` with a time a year ahead, no
    text is sent, and a yes in time to an open offer is an unknown question.
