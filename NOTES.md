# Notes

## Open questions
- **Which column comes first?** SPEC.md gives no trace format. A line is a size and then an arrival time, in the order that SPEC.md names them.
- **Does the bucket start full?** SPEC.md doesn't say. It does, as in RFC 2697, so a trace may open with a whole burst.

## Rules that must always hold
1. The token bucket and the arrival-time test give every packet the same verdict.
2. Credit is never invented: over any stretch of a trace, the bytes that pass are at most the burst size plus what the rate earns in that time.
3. Credit is never lost, not even a fraction of a byte: a packet is marked only if passing it would break rule 2.
4. The bucket never holds more than the burst size, however long it sits idle.
5. A trace whose time goes backward is refused with that packet's index, even if the packet before it was marked.
6. A marked packet leaves both methods' states as they were.
7. Deciding a packet never touches the heap.
