# Notes

## Open questions
- The spec doesn't say what a mismatch allowance counts. Here it counts wrong *notes*, in whichever
  key leaves the fewest, so a wrong note costs one though it disturbs two intervals. A note that's
  missing or extra isn't forgiven, and nor is a change of key partway through a fragment.

## Rules that must always hold
1. Every tune comes back from the index note for note, with its own title and metre.
2. A search finds exactly what scanning every tune with the same allowance would find: nothing
   missed, nothing invented and nothing twice, whatever key I sing in.
3. No match runs from the end of one tune into the next.
4. A damaged index file is refused, and never gives me wrong music.
5. A closer match is never ranked below a worse one, and the notes marked for me are the ones that
   matched.
