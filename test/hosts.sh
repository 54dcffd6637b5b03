#!/bin/sh
# Builds the library, and runs the Go tests against it. It starts in the package's folder.
set -e

stet build --lib c salon.stet -o go/salon/lib
cd go
go vet ./...
go test -race -count=1 ./...
