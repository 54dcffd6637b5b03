# Salon Cancellation Filler
A library that offers a salon's canceled time to waiting clients, for a booking service in Go.
SPEC.md describes it, and NOTES.md has the rules that it keeps.
