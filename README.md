# Salon Cancellation Filler
This library offers a salon's canceled time to waiting clients, for a booking service written in Go.
It fits short services into the pauses while color develops. It may ask a *neighbor*, a client who's
booked next to the gap, to move slightly so that someone fits. At short notice it can ask several
clients at once, and book the first yes.

Your service keeps the calendar, the texts and the clock. It reports cancellations, waiting clients
and replies, and the library tells it what to text and whom to book.

## Try it
You need Stet, Go 1.25 and a C compiler. Build the library, and then run the example:

    stet release --lib c salon.stet -o go/salon/lib
    cd go
    go run ./example

That runs go/example/main.go, which fills one cancellation:

```go
package main

import (
	"fmt"
	"log"
	"time"

	"salonfiller/salon"
)

func main() {
	afternoon := salon.Span{Start: at(12), End: at(18)}
	calendar := salon.Calendar{Chairs: 2, Shifts: []salon.Shift{{Stylist: 1, Span: afternoon}}}
	color := []salon.Stage{salon.HandsOn(30), salon.Unattended(40), salon.HandsOn(50)}

	// Client 7 is waiting for a coloring, and client 3 cancels theirs.
	filler := salon.New()
	defer filler.Close()
	check(filler.AddRequest(salon.Request{
		ID: 1, Client: 7, Stages: color, Travel: 30,
		Stylists: []salon.StylistID{1}, Windows: []salon.Span{afternoon},
	}))
	check(filler.AddCancellation(salon.Visit{Client: 3, Stylist: 1, Start: at(14), Stages: color}))

	// At 09:00, the service asks which texts to send.
	messages, err := filler.Advance(calendar, salon.DefaultPolicy(), at(9))
	check(err)
	offer := messages[0]
	fmt.Println("Offer", clock(offer.Plan.Start), "to client", offer.To, "until", clock(offer.Expires))

	// The client says yes at 10:00. A real service locks its calendar from here until the plan, and
	// its Move if it has one, are in it.
	yes := salon.Reply{Question: offer.Question, From: 7, Yes: true}
	outcome, plan, err := filler.Reply(yes, calendar, at(10))
	check(err)
	if outcome == salon.Booked {
		fmt.Println("Book client", plan.Request.Client, "at", clock(plan.Start))
	}
}

func at(hour int) time.Time    { return time.Date(2027, 1, 7, hour, 0, 0, 0, time.UTC) }
func clock(t time.Time) string { return t.Format("15:04") }

func check(err error) {
	if err != nil {
		log.Fatal(err)
	}
}
```

It prints:

    Offer 14:00 to client 7 until 10:07
    Book client 7 at 14:00

`go run ./demo` prints a whole day's texts. A coloring is canceled, a neighbor agrees to come 10
minutes later, and the afternoon ends up like this (`#` is hands-on, and `.` is waiting):

    | Quinn 14:00 ##########.......#########
    | Olga  14:50           ####
    | Noor  16:10                           ############

Then Noor cancels at short notice, and two clients get a shared offer.

## What your service has to do
go/demo/service.go is a caller to start from. It keeps everything in memory, so you have to add the
saving. The library's promises depend on your service doing these things:
- **Pass the current calendar and time.** Keep the calendar locked from `Reply` until the plan that
  it returns, with any move, is in it. Pass the reply's real sender as `From`.
- **Pass the true time.** One that's too far ahead makes the filler forget its gaps and requests.
- **Confirm a booking and its move at once,** even during quiet hours. A neighbor who's moved
  earlier may have to set out before those end.
- **Call `Advance`** after every report, reply or change to the calendar, and every minute or so.
  Only it produces offers, so skip it during hours when you don't text clients.
- **Store `Save()` after every report or reply, and before you send texts,** along with the
  calendar's change, and `Restore` it after a restart. A new or older filler would use question ids
  again, and an older one could forget a neighbor's no.
- **Join windows that touch,** since a visit has to be inside one.
- **Give every booking a hands-on stage, and no stage of 0 minutes,** or the whole calendar is
  refused.

A bad argument returns `ErrInvalid`, and changes nothing. A call that stops partway returns
`ErrClosed`, as do all later ones, so `Restore` the last save.

## Settings
Start from `DefaultPolicy()`. NOTES.md has the finer rules, such as who is offered a gap first.

| Field | Default | What it sets |
|-|-|-|
| `Step` | 5 minutes | Offers start on these steps from the gap's start, and neighbors move by them. |
| `MaxMove` | 15 minutes | A neighbor is asked to move by at most this much, either way. |
| `MinReply`, `MaxReply` | 5 minutes, 2 hours | Each person gets a quarter of the time that's left to reply in, within these limits. |
| `AtOnce` | 1 | A near gap is offered to this many clients together, up to 10. Both 0 and 1 mean one at a time, which is how other gaps always go. |
| `Near` | 180 minutes | A gap is near if it starts in this long or less, or has begun. |
| `Quiet` | None | These periods don't use up the time to reply. |

With `AtOnce` at 2 or more, each text about a near gap has `Shared` set, so word the offer as "first
to reply gets it".

Set `Quiet` to the times when clients may be asleep, such as each coming night from 21:00 to 08:00.
Two hours from 20:30 then run out at 09:30, so a text should give the day of its expiry. To leave
time for the next client, an expiry is put off only until half of the waking time before someone has
to set out has passed. So at 20:30, an offer of 09:00 to a client who travels 20 minutes lasts until
08:05. Each period is a dated `Span`, so keep the list filled as far ahead as the gaps. Quiet
periods don't hold texts back.

## How long it takes
`Advance` searches every unfilled gap again, and replies wait for it. With 6,000 bookings, 500
waiting clients and up to 60 gaps, one call took:

| The salon | By default | On 1-minute steps |
|-|-|-|
| It's too late for anyone to get to the gaps | 0.01 s | 0.01 s |
| There's no chair to spare, and nobody fits | 0.3 s | 0.9 s |
| 30 offers each cover two cancellations | 0.2 s | 0.8 s |
| Everyone fits, and 500 offers go out at 10 to a gap | 0.5 s | 1.5 s |
| The slowest of 300 random ones | 0.8 s | 1.8 s |

Ten years of quiet nights made little difference.

## What's proved
These hold for one running filler, going by the calendar and the time that your service gives it.

- **A stylist never has two hands-on stages at once, and a waiting client keeps a chair.** No booked
  yes breaks that, with or without a move. If the salon had overbooked itself, it gets no worse.
- **Nobody's booking moves without their consent.** Its own client said yes to that very move and
  hasn't since said no, and the booking hasn't changed.
- **An offer leaves enough travel time,** for the client and for any neighbor, even if the yes comes
  at the last moment. A late yes is booked only if they can still get there.
- **A late yes never displaces a confirmed booking.** Nor does it take the stylist from another
  client whose offer is still open and isn't shared.
- **Nearer offers expire first.** Of two that are sent together, the one that someone has to set out
  for first never expires later. If that's by a minute or more it expires sooner, unless both have
  the shortest time to reply, both have the longest, or both reach the limit on putting off.

So are these:
- An offer is for a request on the list, with one of its stylists and in one of its windows. It has
  work in a gap, and is inside a shift. Nobody is offered, or asked to move into, a time that they
  canceled.
- A neighbor is asked only if their booking allows it, the move is within `MaxMove`, no earlier
  request to move that booking is remembered, and the client doesn't fit without it beside the other
  gaps' open offers. The offer waits for their yes, and they're told if it's then not needed.
- A reply counts only from the client who was asked, and only for the text that it names. They're
  booked for just what they were offered, and then leave the waiting list.
- An offer stays open until it's answered or expires, unless it can no longer be booked, and then
  `Advance` tells its client. A yes in time is booked if the request is unchanged, the visit still
  fits, any move still has consent, and the offer hasn't been marked as beaten (see NOTES.md).
- A client who says no to a visit, or lets its offer expire, is offered no part of it again for that
  request and stylist. That lasts until it would have ended, unless their own late yes books it or
  finds it unavailable.
- A request stays on the list until it's booked, changed or removed, or its last window ends.
  Reporting its stylists or windows in another order doesn't change it.
- The time to reply is within the policy's limits. Quiet periods never shorten it, and put an expiry
  off just as the settings above say.
- An offer is shared just if its gap is near and `AtOnce` is 2 or more. It joins the open offers
  that were found for its gap only if they're all shared, and fewer than `AtOnce`.

That the search left time to reply is checked on every call.

## What's only tested
- Gaps get filled at all, by the best fit, and in the right order. The search is compared with one
  that tries every client, start and move, on more than 6,000 random days. Those cover a client's
  own bookings, other gaps' open offers, shared offers and times that were passed up.
- A client has one offer at a time, and isn't offered a gap again after passing it up. All of a
  gap's open offers are found, and overlapping gaps take turns.
- No other client's yeses take the chair of an offer that isn't shared, and the right offers are
  beaten. Every run of up to four yeses and cancellations is tried after 4,000 random evenings.
- Someone else's booking with another stylist is moved only to free a chair.
- An old text is remembered for long enough to honor a late yes, to keep a no final, and not to ask
  a neighbor twice.
- The time to reply is a quarter of what's left, and quiet periods don't change who is asked.
- The rules hold together, as clients see them, on 520 random days with late replies, restarts, and
  changing policies and requests.
- A restart keeps what the filler knew, and older saves still open. `Restore` refuses a damaged
  save, but it trusts the consent in one, and can't tell that one is old.
- `Advance` takes at most 3 s in 24 random salons of the size above, or 10 s on 1-minute steps.
- The Go code works, even with many replies at once, and a refused call keeps no memory.

To check all of this, run `stet prove --thorough` and then `stet test --thorough --scripts`.
