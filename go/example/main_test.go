package main

import (
	"bytes"
	"os"
	"testing"
)

// README.md shows this output.
func Example() {
	main()
	// Output:
	// Offer 14:00 to client 7 until 10:07
	// Book client 7 at 14:00
}

func TestTheReadmeShowsThisProgram(t *testing.T) {
	read := func(path string) []byte {
		contents, err := os.ReadFile(path)
		if err != nil {
			t.Fatal(err)
		}
		return contents
	}
	if !bytes.Contains(read("../../README.md"), read("main.go")) {
		t.Error("README.md doesn't have main.go as it is now")
	}
}
