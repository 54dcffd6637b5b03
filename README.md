# Salon Cancellation Filler
A library that offers a salon's canceled time to waiting clients, for a booking service in Go. It
fits short services into the pauses while color develops, and asks one neighbor to move slightly
when that lets someone in. At short notice it can ask several clients at once, and book the first
yes. The service keeps the calendar, the texts and the clock.

## Try it
You need Stet, Go 1.25 and a C compiler. Build the library, and then run the example:

    stet release --lib c salon.stet -o go/salon/lib
    cd go
    go run ./example

That runs go/example/main.go, which fills one cancellation:

```go
package main

import (
	"fmt"
	"log"
	"time"

	"salonfiller/salon"
)

func main() {
	afternoon := salon.Span{Start: at(12), End: at(18)}
	calendar := salon.Calendar{Chairs: 2, Shifts: []salon.Shift{{Stylist: 1, Span: afternoon}}}
	color := []salon.Stage{salon.HandsOn(30), salon.Unattended(40), salon.HandsOn(50)}

	// Client 7 is waiting for a coloring, and client 3 cancels theirs.
	filler := salon.New()
	defer filler.Close()
	check(filler.AddRequest(salon.Request{
		ID: 1, Client: 7, Stages: color, Travel: 30,
		Stylists: []salon.StylistID{1}, Windows: []salon.Span{afternoon},
	}))
	check(filler.AddCancellation(salon.Visit{Client: 3, Stylist: 1, Start: at(14), Stages: color}))

	// At 09:00, the service asks which texts to send.
	messages, err := filler.Advance(calendar, salon.DefaultPolicy(), at(9))
	check(err)
	offer := messages[0]
	fmt.Println("Offer", clock(offer.Plan.Start), "to client", offer.To, "until", clock(offer.Expires))

	// The client says yes at 10:00. A real service locks its calendar from here until the plan, and
	// its Move if it has one, are in it.
	yes := salon.Reply{Question: offer.Question, From: 7, Yes: true}
	outcome, plan, err := filler.Reply(yes, calendar, at(10))
	check(err)
	if outcome == salon.Booked {
		fmt.Println("Book client", plan.Request.Client, "at", clock(plan.Start))
	}
}

func at(hour int) time.Time    { return time.Date(2027, 1, 7, hour, 0, 0, 0, time.UTC) }
func clock(t time.Time) string { return t.Format("15:04") }

func check(err error) {
	if err != nil {
		log.Fatal(err)
	}
}
```

It prints:

    Offer 14:00 to client 7 until 10:07
    Book client 7 at 14:00

`go run ./demo` prints a whole day's texts. A coloring is canceled, a neighbor agrees to come 10
minutes later, and the afternoon ends up like this (`#` is hands-on, and `.` is waiting):

    | Quinn 14:00 ##########.......#########
    | Olga  14:50           ####
    | Noor  16:10                           ############

Then Noor cancels at short notice, and two clients get a shared offer.

## What your service has to do
go/demo/service.go is a caller to start from. It keeps everything in memory, so you have to add the
saving.

The rules depend on the service doing its part:
- **Pass the current calendar and time.** Keep the calendar locked from `Reply` until the plan that
  it returns, with any move, is in it. Pass the reply's real sender as `From`.
- **Pass the true time.** One that's too far ahead makes the filler forget its gaps and requests.
- **Confirm a booking and its move at once,** even during quiet hours. A neighbor who's moved
  earlier may have to set out before those end.
- **Call `Advance`** after every report, reply or change to the calendar, and every minute or so.
  Only it produces offers, so skip it during hours when you don't text clients.
- **Store `Save()` after every report or reply, and before you send texts,** along with the
  calendar's change, and `Restore` it after a restart. A new or older filler would use question ids
  again, and an older one could forget a neighbor's no.
- **Join windows that touch,** since a visit has to be inside one.
- **Give every booking a hands-on stage, and no stage of 0 minutes,** or the whole calendar is
  refused.

A bad argument returns `ErrInvalid`, and changes nothing. A call that stops partway returns
`ErrClosed`, as do all later ones, so `Restore` the last save.

`Policy` has the settings. By default, offers start on 5-minute steps, a neighbor moves by at most
15 minutes, and each person gets a quarter of the time that's left to reply in, from 5 minutes to 2
hours. NOTES.md has the other rules.

Set `AtOnce` from 2 to 10 to offer a near gap to that many clients together. A gap is near if it
starts within `Near`, which is 180 minutes by default. Each text about it then has `Shared` set, so
word the offer as "first to reply gets it". By default, a gap goes to one client at a time.

Set `Quiet` to the times when clients may be asleep, such as each coming night from 21:00 to 08:00.
They don't use up the time to reply, so two hours from 20:30 run out at 09:30, and a text should
give the day of its expiry. To leave time for the next client, an expiry is put off only until half
of the waking time before someone has to set out has passed. So at 20:30, an offer of 09:00 to a
client who travels 20 minutes lasts until 08:05. Each period is a dated `Span`, so keep the list
filled as far ahead as the gaps. It doesn't hold texts back.

`Advance` searches every unfilled gap again, and replies wait for it. With 6,000 bookings, 500
waiting clients and up to 60 gaps, one call took:

| The salon | By default | On 1-minute steps |
|-|-|-|
| It's too late for anyone to get to the gaps | 0.01 s | 0.01 s |
| There's no chair to spare, and nobody fits | 0.3 s | 0.9 s |
| 30 offers each cover two cancellations | 0.2 s | 0.8 s |
| Everyone fits, and 500 offers go out at 10 to a gap | 0.5 s | 1.5 s |
| The slowest of 300 random ones | 0.8 s | 1.8 s |

Ten years of quiet nights made little difference.

## What's proved
A *question* is an offer, or a request that a neighbor move. Its *plan* is the waiting client's
visit, with any move. A plan *fits* if each of its visits is inside a shift, has its stylist's hands
and a chair whenever it needs them, and puts no client in two places at once. Two plans *compete* if
their waiting clients need the same stylist's hands at the same moment. An open offer is *beaten* if
it loses its room for good to another yes. NOTES.md says when that happens.

The proofs are about one running filler, and the calendar and time that it's given. That a restart
keeps what it knew is only tested. `Restore` is proved to refuse a save whose question ids repeat or
haven't been given out yet. But it trusts the consent in a save, and can't tell that one is old.

Whenever a yes is booked, on time or late:
- The booking and its move never give a stylist two hands-on stages at once, or leave anyone without
  a chair, waiting or not. If the salon had overbooked itself already, they make it no worse.
- The client can still get there, and a neighbor who moves hasn't yet had to set out.
- A booking moves only if its own client said yes to that very move, hasn't since said no to it, and
  the booking is unchanged.
- The yes came from the client who's booked. They get the plan that they were offered, and their
  request leaves the waiting list.

When a client replies:
- Their reply answers a question only if it names that question's id, and they were the one asked.
- A yes in time to an offer that's still open is booked just when the request is on the list
  unchanged, any move still has consent, the plan fits, and the offer isn't beaten. That its chair
  is still free by then is only tested.
- A beaten offer stays so, and is never booked. No reply beats another client's offer that isn't
  shared. That the right offers are beaten is only tested.
- A late yes also needs time to travel, and has to leave room for other clients' open questions,
  except the shared ones that it competes with. It leaves room for its own client's offer for
  another request too, if they could take both. Leaving room means keeping out of each plan's way,
  and leaving enough chairs for any one question from each gap.
- They're told "already booked" only if they have a booking in the calendar at the time that they
  were asked about, and "agreed" only if the booking to move is there, unchanged.

When a question is sent:
- Its plan fits, and leaves room for the open questions of other gaps. It's for a request on the
  list, with one of its stylists and in one of its windows, and has hands-on work in a gap. Nobody
  would get a time that they canceled.
- It has a move only if its visit doesn't fit without one, beside those questions.
- It's shared just if its gap is near and the policy allows 2 or more at once.
- If its gap has open questions already, they're all shared, and fewer than the policy allows. It's
  then a shared offer that competes with each of them. No overlapping gap has an open question.
  Finding the questions that are about a gap, or about one that overlaps it, is only tested.
- Its move is within the policy's limit. A neighbor is asked only if their booking allows it, and no
  earlier question about that booking is remembered. The offer goes out only once they've agreed.
- Its text has its id, plan and expiry, says whether it's shared, and goes to the client whose
  answer it needs. None of those ever changes, and no other question gets that id.

When a question expires:
- Its time to reply is within the policy's limits, and a yes at the last moment leaves time to
  travel. A neighbor's also leaves the shortest time to reply, for the offer that follows. That the
  time to reply is a quarter of what's left is only tested.
- It expires once its time to reply has passed outside the quiet periods, however they overlap or
  are ordered. But it's put off only to the *limit*, which is when half of the time that isn't quiet
  has passed, of all until a yes would no longer leave the time above.
- Even so, quiet periods never make a question expire sooner than it would have without them, and
  with none, nothing is put off. The next client is asked later, so may get less time, or no offer.
- Of two offers sent together, the one that someone has to set out for first never expires later. If
  that's by a minute or more it expires sooner, unless both get the policy's shortest time to reply,
  or both its longest, or there are quiet periods and both times to reply reach the limit.

As time goes on:
- A question stays open until it's answered or expires, unless it can no longer be booked, and then
  `Advance` tells its client.
- `Advance` tells a neighbor who agreed once no open question needs their move. No other client's
  reply ends their consent, short of making the move.
- A client *passes up* an offer only by saying no to it or letting it expire. No question is then
  sent for any part of that visit's time, with that stylist and for the same request. That lasts
  until the visit would have ended, unless their own late yes is booked or finds it unavailable.
- A request stays on the list until it's booked, changed or removed, or its last window ends. A gap
  is kept until it's over.
- Two reports count as the same request just if they differ in nothing but order and repeats, among
  their stylists or their windows. That this goes for an older save's requests is only tested.

## What's only tested
- That gaps get filled at all, and by the best plan, on the policy's steps. The search is compared
  with one that tries every client, start and move, on 4,000 random days. Half of them have breaks,
  odd times and a drawn policy. On half, the waiting clients have bookings of their own by the gap.
- That someone else's booking with another stylist is moved only to free a chair.
- That a client who passes up an offer isn't offered the same gap again, and gets the best of the
  times that remain in other gaps, including those that overlap it. That's compared with the same
  search, on 600 random days.
- That a gap gets the best plan that fits whichever of the open questions get booked. That's
  compared with a search that tries every outcome, on 1,600 random days.
- That near gaps get their first questions and extras in the right order, that each is the best
  plan, and that an extra adds three quarters as much work as the others. Every text is compared
  with that search as the replies come in, on 400 random days.
- That a client has one offer at a time, and that one question from each gap could all be booked
  together.
- That no other client's yeses take the time or the chair of an offer that isn't shared, unless the
  desk has booked someone since. Every run of up to four yeses and cancellations is tried, with no
  `Advance`, after each of 4,000 random evenings.
- That a closed question is remembered for long enough to honor a late yes, to keep a no final, and
  not to ask a neighbor twice.
- That quiet periods don't change who is asked, or for what time. Each `Advance` is compared with
  that of a copy that has none, on 120 random days.
- The rules together, as clients see them, on 520 random days with late replies, restarts, changing
  policies, and requests that change, go or share a client. On 300 of them near gaps are shared, 120
  have quiet periods, and on 160 the service seldom asks for texts.
- That `Advance` takes at most 3 s in a salon of the size above, or 10 s on 1-minute steps. That's
  timed in 24 random ones.
- All the Go code, including many replies at once, that a backward or empty quiet period is refused,
  and that a refused call keeps no memory.

That the search left time to reply is checked on every call.
