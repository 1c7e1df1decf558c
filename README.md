# policer
Polices a packet trace in two ways: with a lazily refilled token bucket, and with a theoretical-arrival-time test (virtual scheduling, or GCRA). It reports any packet on which they disagree, and times both. Both count in billionths of a byte, with 128-bit integers, so nothing is rounded.

Build it with `stet build -o tmp/policer`.

## Replay a recorded trace
Each line has a packet's size in bytes and its arrival time in nanoseconds. The rate is in bytes per second, and the burst size in bytes. At 3 B/s, a byte is earned every 333,333,333⅓ ns:

    $ printf '2 0\n1 333333333\n1 333333334\n' | tmp/policer replay --rate 3 --burst 2 --list-marked
    marked packet 1 (1 B at 333333333 ns)
    packets:           3
    token bucket:      2 passed, 1 marked
    arrival-time test: 2 passed, 1 marked
    disagreements:     0
    token bucket:      6.52 ns per packet
    arrival-time test: 5.71 ns per packet
    faster:            arrival-time test, 1.14x

Name a file to read that in place of standard input. Blank lines and lines that begin with `#` are skipped, and packets are numbered from 0. Sizes, times and the burst go up to 2^64 − 1, and the rate to 2^63 − 1. The trace is held in memory, at 16 bytes a packet.

The exit code is 0 if the methods agree, 1 if they don't, and 2 for a bad option, output that can't be written, or a bad trace, such as one whose time goes backward.

## Benchmark from sparse to saturating
`bench` makes five traces with random (Poisson) arrivals and sizes from 64 to 1,500 bytes. `load` is the rate that a trace offers, as a share of the contract's. It takes `--rate`, `--burst`, `--packets` and `--seed`.

    $ tmp/policer bench
    rate 125000000 B/s, burst 15000 B, 100000 packets a trace, times per packet
    trace        load  marked  disagreements   bucket  arrival-time  faster
    sparse         1%       0              0  3.92 ns       3.47 ns  arrival-time test, 1.13x
    light         50%       0              0  3.79 ns       3.36 ns  arrival-time test, 1.13x
    matched      100%    2118              0  4.27 ns       3.67 ns  arrival-time test, 1.17x
    overloaded   200%   36305              0  8.58 ns       3.39 ns  arrival-time test, 2.54x
    saturating  1000%   74576              0  6.85 ns       3.36 ns  arrival-time test, 2.04x

A time is the median of repeated passes over the whole trace, divided by its packets, and the ratio compares the passes round by round. Use long traces: each pass also allocates its list of verdicts, and a processor can learn a short trace's branches. The times depend on the machine and the compiler. In this run the bucket branched on each verdict, which is slow when verdicts are hard to predict, and the arrival-time test didn't.

## What's proved
For every rate, burst size and trace:
- Both methods give every packet the same verdict, with no overflow or panic.
- No credit is invented. Over any stretch of the trace, the bytes that pass are at most the burst size plus the rate multiplied by the time, in exact arithmetic.
- No credit is lost. A packet is marked only if passing it would have put some stretch over that limit.
- The bucket never holds more than the burst size.
- A marked packet leaves both states unchanged.
- A packet is refused from a trace, with its index, exactly when it arrives earlier than the one before it.
- Deciding a packet never allocates or frees memory.

Reading the file and the options, generating traces, timing, and counting and printing the results are only tested. Since the real methods never disagree, the report of a disagreement is tested on made-up verdicts, and exit code 1 isn't tested. Both methods are also tested against a plain model, a nanosecond either side of rounding boundaries.
