package salon

import (
	"errors"
	"fmt"
	"os"
	"runtime/debug"
	"slices"
	"strings"
	"testing"
)

// The lists in these tests take 1.6 MB each, so that a leak of one stands out.
const longList = 100_000

func TestNoRefusedArgumentIsKept(t *testing.T) {
	filler := fillerWith(t)
	request := requestOf(1, cut)
	request.Windows = slices.Repeat(request.Windows, longList)
	request.Stylists = nil
	visit := Visit{Start: at(14, 0), Stages: slices.Repeat(cut, longList)}
	calendar := dayWith(Booking{Visit: visit})
	policy := quietFor(append(slices.Repeat([]Span{night}, longList), Span{})...)
	saved := []byte(`{"requests":[{"stylists":[` + strings.Repeat("1,", 2*longList) + `1]}]}`)

	for name, call := range map[string]func() error{
		"AddRequest":       func() error { return filler.AddRequest(request) },
		"AddCancellation":  func() error { return filler.AddCancellation(visit) },
		"Advance":          func() error { _, err := filler.Advance(calendar, DefaultPolicy(), at(9, 0)); return err },
		"Advance's policy": func() error { _, err := filler.Advance(dayWith(), policy, at(9, 0)); return err },
		"Reply":            func() error { _, _, err := filler.Reply(Reply{}, calendar, at(9, 0)); return err },
		"Restore":          func() error { _, err := Restore(saved); return err },
	} {
		t.Run(name, func(t *testing.T) { expectRefusalsToKeepNothing(t, call) })
	}
}

func expectRefusalsToKeepNothing(t *testing.T, call func() error) {
	t.Helper()
	refuse := func(times int) {
		for range times {
			expect(t, errors.Is(call(), ErrInvalid), true)
			debug.FreeOSMemory()
		}
	}

	refuse(5)
	before := residentMegabytes(t)
	refuse(50)
	if grown := residentMegabytes(t) - before; grown > 30 {
		t.Errorf("50 refused calls kept %d MB", grown)
	}
}

// residentMegabytes includes the library's memory, which Go's own statistics don't.
func residentMegabytes(t *testing.T) int {
	statm, err := os.ReadFile("/proc/self/statm")
	if err != nil {
		t.Skip("this system has no /proc to measure memory by")
	}
	var total, resident int
	_, err = fmt.Sscan(string(statm), &total, &resident)
	expect(t, err, nil)
	return resident * os.Getpagesize() >> 20
}
