# Notes

## Open questions
- **A majority of which monitors?** Every monitor that has an exchange with the server counts, even if all of its exchanges were set aside. So a lone monitor can't condemn a server because the others' data was bad.
- **What is the allowed range?** SPEC.md gives none. It's 100 ms either way unless the user says otherwise, and its ends are allowed.
- **What if no majority places a server inside or outside?** It's called undecided, and the old verdict is called unproven, not wrong.

## Rules that must always hold
1. Shifting all four timestamps equally never changes the calculated offset, even across rollover.
2. An exchange's range holds the server's true offset, however the delay was split between the two directions.
3. An exchange with impossible timing is set aside, and no other is.
4. A server is called wrong only when a majority of monitors place it wholly outside the allowed range. Each monitor has one vote.
5. While most monitors are right about a server, the agreed range holds its true offset, and no monitor that's right is named as a dissenter.
6. The old verdict is called wrong only when a majority of monitors show the opposite.
