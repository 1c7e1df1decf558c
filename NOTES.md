# Notes

## Rules that must always hold
1. The token bucket and the arrival-time test give every packet the same verdict.
2. Credit is never invented: over any stretch of a trace, the bytes that pass are at most the burst size plus what the rate earns in that time.
3. Credit is never lost, not even a fraction of a byte: a packet is marked only if passing it would break rule 2.
4. The bucket never holds more than the burst size, however long it sits idle.
5. A trace whose time goes backward is refused with that packet's index, even if the packet before it was marked.
6. A marked packet leaves both methods' states as they were.
7. Deciding a packet never touches the heap.
8. CR endings never hide packets, whatever form the packets are in: a trace is always refused if it has text after a CR in a comment, or after any CR in its header.
9. No time is printed for a trace of under 100 packets.
10. `replay` marks nothing with an answer from `fit`, and marks a packet with one less. `fit` says that nothing is enough only when that's so.
11. `fit` refuses just the traces that `replay` refuses, even if every answer was settled before the bad line.
12. `--header` skips line 1 and no other, and never counts it as a packet: the verdicts and answers are those of the same trace with its header removed.
13. `faster` never contradicts the two times beside it: a method that's named has the shorter time, and the ratio is the longer divided by the shorter, apart from rounding.
14. No value that's given to an option is silently ignored: `fit` answers each one, and `replay` and `bench` refuse a second.

## Other rules
- A packet that needs exactly the credit that's there passes. An empty packet always passes, and one that's larger than the burst size never does.
- Packets may share an arrival time, and are then decided in the order that they're listed.
- `replay` accepts a rate of 0, which passes one burst for all time, and a burst of 0. `bench` refuses both, and also a trace that would take over 2^64 ns.
- `bench` gives no warning if its table can't be written.
- White space is a space, a tab, a CR or a form feed, in a comment as between fields. A vertical tab is text.
- Input that never ends a line, such as /dev/zero, is read until the run is stopped.
- An empty trace is valid.
- A byte-order mark is dropped only at the very start of the input, so one that comes after a header makes line 2 a bad line.
- `--list-marked`, and `bench`'s `marked` column and warnings, go by the token bucket's verdicts.
- For the packets that `fit` blames, a bucket that fills at the very nanosecond when a packet arrives is full for that packet, and one with a burst of 0 is always full.
