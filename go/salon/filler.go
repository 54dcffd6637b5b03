// Package salon offers a salon's canceled time to waiting clients. The caller keeps the calendar,
// the text messages and the clock. Times are rounded down to a second, and come back in UTC.
package salon

// #cgo CFLAGS: -I${SRCDIR}/lib
// #cgo LDFLAGS: ${SRCDIR}/lib/libsalon.a
// #include <salon.h>
import "C"

import (
	"bytes"
	_ "embed"
	"errors"
	"fmt"
	"runtime"
	"strings"
	"sync"
	"time"
	"unsafe"
)

// Go's build cache doesn't look at an archive in LDFLAGS, so this makes it notice a new one.
//
//go:embed lib/libsalon.a
var _ string

var (
	// ErrInvalid is wrapped by the error for a bad argument. Such a call changes nothing.
	ErrInvalid = errors.New("salon: invalid argument")
	// ErrClosed is the error after Close, or after a call that stopped partway.
	ErrClosed = errors.New("salon: the filler is closed")
)

// Filler keeps the waiting list, the gaps, and the questions that were asked about them. Any
// goroutine may call it, but the calendar mustn't change between passing it to Reply and adding the
// plan that comes back.
type Filler struct {
	mutex  sync.Mutex
	handle *C.salon_Filler // Nil once it's closed.
}

// New returns an empty Filler, which the caller has to Close.
func New() *Filler {
	handle := new(C.salon_Filler)
	C.salon_Filler_new(handle)
	return &Filler{handle: handle}
}

// Restore returns the Filler that Save described, which the caller has to Close.
func Restore(saved []byte) (*Filler, error) {
	var result C.salon_FillerOrNone
	filler := &Filler{handle: &result.value}
	input := C.salon_Bytes{data: (*C.uint8_t)(unsafe.SliceData(saved)), size: C.size_t(len(saved))}
	err := filler.call(func(*lender) C.salon_TryStatus { return C.salon_try_Filler_restore(nil, input, &result) })
	if err != nil {
		return nil, err
	}
	if !result.is_some {
		return nil, fmt.Errorf("%w: this isn't a saved filler", ErrInvalid)
	}
	return filler, nil
}

// Save returns all that the Filler knows. Store it after every report or reply, and before sending
// any texts, along with any change to the calendar. An older save could forget a neighbor's no, and
// would give new questions the ids of texts that have been sent.
func (f *Filler) Save() ([]byte, error) {
	var text C.salon_Text
	err := f.call(func(*lender) C.salon_TryStatus { return C.salon_try_Filler_save(nil, f.handle, &text) })
	if err != nil {
		return nil, err
	}
	defer C.salon_drop_Text(&text)
	return bytes.Clone(unsafe.Slice((*byte)(unsafe.Pointer(text.data)), text.size)), nil
}

// Close frees the Filler's memory.
func (f *Filler) Close() {
	f.mutex.Lock()
	defer f.mutex.Unlock()
	if f.handle != nil {
		C.salon_drop_Filler(f.handle)
		f.handle = nil
	}
}

// DefaultPolicy returns the usual settings, which have no quiet periods.
func DefaultPolicy() Policy {
	policy := C.salon_default_policy()
	defer C.salon_drop_Policy(&policy)
	return Policy{
		Step:     Minutes(policy.step),
		MaxMove:  Minutes(policy.max_move),
		MinReply: Minutes(policy.min_reply),
		MaxReply: Minutes(policy.max_reply),
		AtOnce:   int(policy.at_once),
		Near:     Minutes(policy.near),
	}
}

// AddRequest puts a request on the waiting list. If its ID is there already, it takes that one's place.
// Order and repeats among its Stylists or Windows make no difference, and a Plan has them sorted.
func (f *Filler) AddRequest(request Request) error {
	return f.call(func(l *lender) C.salon_TryStatus {
		lent := l.request(request)
		return C.salon_try_Filler_add_request(nil, f.handle, &lent)
	})
}

// RemoveRequest takes a request off the waiting list, if it's there.
func (f *Filler) RemoveRequest(id RequestID) error {
	return f.call(func(*lender) C.salon_TryStatus {
		return C.salon_try_Filler_remove_request(nil, f.handle, C.int64_t(id))
	})
}

// AddCancellation reports a canceled visit, whose time is then offered until it has passed.
func (f *Filler) AddCancellation(visit Visit) error {
	return f.call(func(l *lender) C.salon_TryStatus {
		lent := l.visit(visit)
		return C.salon_try_Filler_add_cancellation(nil, f.handle, &lent)
	})
}

// Advance returns the texts to send now, in order. Call it after every report, reply or change to the
// calendar, and every minute or so. Only it produces offers, so skip it during hours when you don't
// text clients.
func (f *Filler) Advance(calendar Calendar, policy Policy, now time.Time) ([]Message, error) {
	var list C.salon_MessageList
	err := f.call(func(l *lender) C.salon_TryStatus {
		return C.salon_try_Filler_advance(nil, f.handle, l.calendar(calendar), l.policy(policy), seconds(now), &list)
	})
	if err != nil {
		return nil, err
	}
	defer C.salon_drop_MessageList(&list)
	return readList(list.data, list.size, readMessage), nil
}

// Reply handles a client's reply. It returns a plan just when the outcome is Booked, and all of that
// plan then has to go into the calendar before the next call.
func (f *Filler) Reply(reply Reply, calendar Calendar, now time.Time) (Outcome, *Plan, error) {
	var result C.salon_Outcome
	lentReply := lendReply(reply)
	err := f.call(func(l *lender) C.salon_TryStatus {
		return C.salon_try_Filler_reply(nil, f.handle, &lentReply, l.calendar(calendar), seconds(now), &result)
	})
	if err != nil {
		return "", nil, err
	}
	defer C.salon_drop_Outcome(&result)
	outcome, plan := readOutcome(&result)
	return outcome, plan, nil
}

// call runs one export. Each is given nil for its heap, since a bad argument would otherwise free
// the heap, and the waiting list with it.
func (f *Filler) call(export func(*lender) C.salon_TryStatus) error {
	f.mutex.Lock()
	defer f.mutex.Unlock()
	if f.handle == nil {
		return ErrClosed
	}

	// The reason why a call stopped is kept by its thread.
	runtime.LockOSThread()
	defer runtime.UnlockOSThread()
	var l lender
	defer l.Unpin()
	if export(&l) == C.salon_RETURNED {
		return nil
	}

	// The arguments are tested before the export begins. Any other stop may come partway through.
	reason := C.GoString(C.salon_stopped())
	if strings.Contains(reason, "the host's value isn't a valid") {
		return fmt.Errorf("%w: %s", ErrInvalid, reason)
	}

	// The handle may be half edited, so it can be neither used nor freed.
	f.handle = nil
	return fmt.Errorf("%w: %s", ErrClosed, reason)
}
