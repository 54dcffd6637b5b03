package salon

import (
	"errors"
	"fmt"
	"os"
	"runtime/debug"
	"slices"
	"testing"
)

// The lists in these tests take 1.6 MB each, so that a leak of one stands out.
const longList = 100_000

func TestARefusedRequestIsNotKept(t *testing.T) {
	filler := fillerWith(t)
	request := requestOf(1, cut)
	request.Windows = slices.Repeat(request.Windows, longList)
	request.Stylists = nil
	expectRefusalsToKeepNothing(t, func() error { return filler.AddRequest(request) })
}

func expectRefusalsToKeepNothing(t *testing.T, call func() error) {
	t.Helper()
	refuse := func(times int) {
		for range times {
			expect(t, errors.Is(call(), ErrInvalid), true)
			debug.FreeOSMemory()
		}
	}

	refuse(5)
	before := residentMegabytes(t)
	refuse(50)
	if grown := residentMegabytes(t) - before; grown > 30 {
		t.Errorf("50 refused calls kept %d MB", grown)
	}
}

// residentMegabytes includes the library's memory, which Go's own statistics don't.
func residentMegabytes(t *testing.T) int {
	statm, err := os.ReadFile("/proc/self/statm")
	if err != nil {
		t.Skip("this system has no /proc to measure memory by")
	}
	var total, resident int
	_, err = fmt.Sscan(string(statm), &total, &resident)
	expect(t, err, nil)
	return resident * os.Getpagesize() >> 20
}
