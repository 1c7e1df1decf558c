# policer
Polices a packet trace in two ways: with a lazily refilled token bucket, and with a theoretical-arrival-time test (virtual scheduling, or GCRA). It reports any packet on which they disagree, and times both. It can also say what contract a trace needs. Both methods count in billionths of a byte, so nothing is rounded. They use 64-bit integers while the numbers fit, and 128-bit ones otherwise.

Build it with `stet build -o tmp/policer`.

## Replay a recorded trace
Each line has a packet's size in bytes and its arrival time in nanoseconds. The rate is in bytes per second, and the burst size in bytes. At 3 B/s, a byte is earned every 333,333,333⅓ ns:

    $ printf '2 0\n1 333333333\n1 333333334\n' | tmp/policer replay --rate 3 --burst 2 --list-marked
    marked packet 1 (1 B at 333333333 ns)
    packets:           3
    token bucket:      2 passed, 1 marked
    arrival-time test: 2 passed, 1 marked
    disagreements:     0
    times:             too few packets to measure (under 100)

A trace of 100 packets or more, not counting skipped lines, is timed, and its report ends like this:

    token bucket:      2.30 ns per packet
    arrival-time test: 1.98 ns per packet
    faster:            arrival-time test, 1.16x

Name a file to read that in place of standard input. Blank lines and lines that begin with `#` are skipped, and packets are numbered from 0. Sizes, times and the burst go up to 2^64 − 1, and the rate to 2^63 − 1.

Only an LF ends a line, and a CR is white space, so CR LF endings are fine. A comment is a bad line if it has a CR after its `#` and then anything but white space, since a trace with bare CR endings could otherwise pass for one long comment.

A trace of any length, with lines of any length, is policed in a few MB, and a file of 4 MiB or more is shared among up to 8 cores. `--list-marked` adds about 5 bytes for each marked packet, since nothing is printed until the whole trace is known to be valid, and a few MB for each of those cores. Reading is quickest when the lines all have the same spacing and no comments come between them.

In `replay` and `bench`, an option that takes a value is refused if it's given twice, even with the same value. Repeating `--header` or `--list-marked` is harmless.

The exit code is 0 if the methods agree, 1 if they don't, and 2 for a bad option, output that can't be written (help included), or a bad trace, such as one whose time goes backward. If the output's reader stops early, as `head` does, the run ends quietly with 141.

### A capture that's still being written
`replay` and `fit` read a file only up to the size that it had when they opened it, whether it's named or redirected with `<`. **Packets that are added during the run are left out, with no warning.** A pipe is read until its writer closes it, and standard input that's already partly read, or open for writing too, until a read finds no more.

A last line that was half written when the file was opened is read as if it ended there. That usually refuses the trace, with an error that its time goes backward or that it lacks a field, though the finished line would be fine. But if the time's first digits don't go backward, as on the first packet, the packet is counted with that wrong time.

A file that shrinks, large or small, is refused with exit code 2 and `it's busy`, as soon as a read finds it too short. Other changes to it aren't noticed. For a whole report, wait until the capture has ended.

## Find the contract that a trace needs
For each `--rate`, `fit` gives the smallest burst size at which `replay` marks nothing, and for each `--burst`, the smallest rate. It needs at least one of them, and either may be repeated. The rates are answered first, in the order given, and then the bursts.

    $ printf '2 0\n1 333333333\n1 333333334\n' | tmp/policer fit --rate 3 --burst 2 --burst 1 --burst 4
    packets:           3
    offered:           4 B in 333333334 ns (11 B/s)
    rate 3 B/s needs burst 3 B: packets 0 to 1 (3 B in 333333333 ns)
    burst 2 B needs rate 6 B/s: packets 0 to 2 (4 B in 333333334 ns)
    burst 1 B has no rate high enough: packets 0 to 0 (2 B in 0 ns)
    burst 4 B needs rate 0 B/s

`offered` has all the bytes, the time from the first arrival to the last, and the mean rate, rounded down. The mean is left out if that time is 0.

After the colon come the packets to blame. With one less than the answer, the last of them is the first packet that's marked, and the first of them is the last one up to there that finds the bucket full. If even the largest value that `replay` takes would mark a packet, the line says `has no rate high enough` or `has no burst large enough`, and its packets are found with that value. The exit code is still 0.

The trace is read once, by the same code as for `replay`, so the errors and their exit codes are the same. On 20 million packets, a `--rate` takes about half a second and a `--burst` about one, and a pipe adds about a third of a second. A large file's questions are shared among the cores.

An ordinary trace takes a few MB, also from a pipe, and so does a `--rate` on any trace. **A `--burst` needs more if the traffic keeps getting faster,** packet after packet, since a later packet could put the blame on any of those. It keeps 48 bytes for each packet of such a run, and up to twice that as its room grows. It lets a packet go once the traffic has slowed again, or the answer so far is high enough to refill the bucket after it. At worst, with packets that are evenly spaced, each larger than the last, and a burst that holds them all, 20 million take about 1 GB for each `--burst`.

## Skip a header line
With `--header`, `replay` and `fit` skip line 1 of the trace, such as an export's column names.

    $ printf 'size time\n2 0\n1 333333333\n' | tmp/policer fit --header --rate 3
    packets:           2
    offered:           3 B in 333333333 ns (9 B/s)
    rate 3 B/s needs burst 3 B: packets 0 to 1 (3 B in 333333333 ns)

The header may be of any length, needn't be UTF-8, and may be blank, a comment or what looks like a packet. It's never counted as a packet, but it's line 1 in the numbers that errors give. Every later line is read as usual, so column names on line 2 are refused. Input that's empty, or has only a header, with or without a line ending, is an empty trace.

A trace with bare CR endings is all one line, and would pass for a header. So a header is a bad line if it has a CR and, anywhere after that, anything but white space. It makes no difference whether the header is a comment, and one that ends in CR LF is still skipped.

The header is read once and isn't kept. The rest takes the time and memory that it would by itself, and a large file is still shared among the cores.

## Benchmark from sparse to saturating
`bench` makes five traces with random (Poisson) arrivals and sizes from 64 to 1,500 bytes. `load` is the rate that a trace offers, as a share of the contract's. It takes `--rate`, `--burst`, `--packets` (at least 100) and `--seed`.

    $ tmp/policer bench
    rate 125000000 B/s, burst 15000 B, 100000 packets a trace, times per packet
    trace        load  marked  disagreements   bucket  arrival-time  faster
    sparse         1%       0              0  2.46 ns       2.28 ns  arrival-time test, 1.08x
    light         50%       0              0  2.53 ns       2.26 ns  arrival-time test, 1.12x
    matched      100%    2118              0  2.82 ns       2.62 ns  arrival-time test, 1.07x
    overloaded   200%   36305              0  2.39 ns       2.11 ns  arrival-time test, 1.13x
    saturating  1000%   74576              0  2.38 ns       2.12 ns  arrival-time test, 1.12x

With a large burst, a trace may be too short to empty the bucket, and its row then times passing traffic alone. If that happens to the overloaded or the saturating trace, a line on standard error says so after the table, and the exit code doesn't change:

    policer: the saturating trace marked nothing: use more --packets or a smaller --burst

## How the methods are timed
Each method decides the packets one after another, on one core at a time, with the packets in that core's cache. Their times are taken in several rounds.
- **A long trace is timed as it's policed,** in laps of up to 2,048 packets. Packets that are far apart in a file are gathered first, so that the laps are long enough to time. Every packet is timed once under each method. The laps are dealt out in turn to up to 100 rounds. With only a lap or two in a round, the median is that of the trace's usual stretch, and not its mean.
- **A trace of up to 131,072 packets is policed again and again,** for about 10 ms a method. For a file of 4 MiB or more, that limit is 16,384. Each pass also starts the method and allocates its list of verdicts, which together would be most of the time on a very short trace. So one of under 100 packets isn't timed.

The figures are chosen from the rounds like this:
- **The ratio** compares the methods round by round, and is the median of those comparisons.
- **The two times** are in that ratio. One is a method's median round, and the other is worked out from it. Either method's median could be used, and since an interruption only adds time, it's the one that gives the lower times.
- **`faster`** names the method with the shorter time, and gives the longer time divided by the shorter, before they're rounded. It says `too close to tell` unless the ratio is over 1.05, more rounds point that way than chance would explain, and the times print differently. So it may say that of times that are well apart, if the rounds were uneven. If the clock can't time the rounds, it says `too quick to measure`, and each time is just that method's median.

A busy machine can't make `faster` contradict the times, but it can still raise both times together. On a core that's shared with one busy process, a row's times may be twice the next row's, or more. The ratio is much steadier, though it may shrink enough to be too close to tell. It varies more once a trace is so long that every round is interrupted, and at worst the wrong method could come out ahead. Other cores go on reading or generating while a lap is timed. For the quietest figures, set `STET_CORES=1` and use a long trace.

### What changes the times
The methods need 128 bits if the burst is over 2.3 GB, or the rate earns that much every few packets. The figures here are from one machine, with `STET_CORES=1`.
- **In 64 bits, packets that are larger than the burst size matter.** While no packet is, as in all of `bench`'s traces, the load makes little difference. But both methods branch on that size, so an unpredictable mix of packets over and under it can triple both times. Random sizes from 64 to 1,500 B at `--rate 10000000000` took both about 9 ns with `--burst 782`, and 3 to 6 ns with `--burst 15000`. A trace of a thousand packets or so hides this, since the processor learns it as it's repeated.
- **In 128 bits, marks slow the bucket alone.** It takes about twice its 64-bit time while packets pass, and up to about four times when passes and marks are mixed. The arrival-time test takes about one and a half times its own, at any load. `bench --burst 3000000000 --packets 40000000` gave the bucket 4.70 ns when sparse and 9.78 ns when overloaded, against 2.6 ns with the default burst. The arrival-time test stayed at 3.95 ns.

## What's proved
The input is read in *pieces* of whole lines, and its packets are handled in *batches*.

**Policing.** These hold for the verdicts that are reported, for every rate, burst size and trace, however it's cut into batches (src/policer.stet):
- Given the same contract and packets, both methods give every packet the same verdict. Neither overflows or panics in deciding one.
- No credit is invented. Over any stretch of the trace, the bytes that pass are at most the burst size plus the rate multiplied by the time, in exact arithmetic.
- No credit is lost. A packet is marked only if passing it would have put some stretch over that limit.
- The bucket never holds more than the burst size.
- A marked packet leaves both states unchanged: each is always just as the last packet that passed left it.
- Deciding a packet never allocates or frees memory.

**Fitting.** These hold for every question and trace, however it's cut into batches (src/sufficiency.stet):
- A replay of the same packets marks nothing with the answer or anything larger, and marks a packet with anything less. `fit` finds that nothing is enough just when every value that `replay` takes marks a packet.
- The packets to blame are the ones described above, and their bytes and time are right.
- So are the count of packets, the bytes that they offer and the mean rate.
- The search never overflows or panics, short of 2^56 packets.

**Reading.** These hold for any bytes, by the meaning that src/trace_format.stet gives a line:
- Parsing a piece gives exactly the packets on its lines, or refuses its first bad line and names the problem. That never panics. The line's number is right, given how many lines came before the piece.
- A comment with text after a CR that follows its `#` is a bad line.
- A packet that runs from a CR to the next CR, or to the line's end, is never skipped: it's read, or the line is refused. Nor is a line skipped if such a part of it would be a bad line by itself.
- The check on a header refuses it just when it has text after a CR, so it lets no packet through there, in any form. That holds at any length, however the header is cut into reads (src/header.stet).
- A time that goes backward is refused with its packet's index, both inside a piece and between two pieces of a large file.
- Gathering small pieces into one batch doesn't lose, repeat or move a packet.
- Shortening a very long line, to save memory, never changes its packet or its problem. Each buffer that a large file is read into stays at about two pieces.

**Results.**
- The counts of packets and of passes are those of the verdicts, and a batch's disagreements are exactly the packets whose verdicts differ.
- A batch's listing has a line for each marked packet and no others, in order, with its index, size and time in decimal.
- A trace has times just when it has 100 packets or more, and neither `replay` nor `bench` gives a time for a shorter one.
- `replay` and `bench` exit with 1 only if a disagreement was recorded, and after policing they exit with 0 only if none was.
- A trace that's refused gets exit code 2 and no report.

### Where the proofs stop
The proofs don't follow a value from one core to another, so they don't show that each step is given every batch, in order. **Once the packets have been read, that's checked at run time:** a method panics unless a batch starts at the index and time where its last one ended, and so does the final count unless both methods decided as many packets as were read or generated. Each of `fit`'s questions is checked in the same two ways.

These are only tested:
- Reading the options, refusing one that's repeated, and passing the contract to the methods. For `fit`, making the questions and pairing them with their answers.
- That `fit` refuses just the traces that `replay` does, which comes of their sharing a reader.
- That `--header` checks and skips all of line 1 and no more, so that the rest gives the answers that it would by itself, with line numbers one higher.
- How much is read of a file that grows or shrinks.
- Cutting the input into pieces, reading each once and in order, dropping a byte-order mark, and joining a shortened line to the rest of it.
- For a pipe or a file of under 4 MiB, carrying the line number and the last arrival time from one piece to the next, and the memory that reading takes. A whole run's memory was measured by hand.
- Handing each piece from step to step, which is also simulated with the cores in many orders, and gathering the batches' listings and disagreements.
- Wording the summary, `fit`'s report, the table, the warnings and the errors, and writing them out. The summary's marked count is the packets less the passes.
- That exit code 2 always means an error, and that `fit` otherwise exits with 0.
- Generating traces, against a plain generator, and timing.
- That `faster` agrees with the two times beside it. It's worked out from them, and the printed figures are read back for generated rounds and for real runs on busy cores.

Since the real methods never disagree, the report of a disagreement and exit code 1 are tested by giving them different burst sizes. Both methods are also tested against a plain model, a nanosecond either side of rounding boundaries, and `fit` against a search by repeated replays.

`PROGRAM=tmp/policer slow/fair_times.sh` checks that a trace's layout doesn't favor either method. It needs a quiet machine, so run it by hand after a change to the reading or the timing. slow/memory.sh is run in the same way, and measures a long listing's memory, as slow/fit_memory.sh does `fit`'s.
