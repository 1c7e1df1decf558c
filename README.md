# policer
`policer` tells you which packets of a recorded trace keep to a traffic contract. A contract is a rate and a burst size. A packet that keeps to it *passes*, and one that doesn't is *marked*.

It decides every packet in two ways: with a lazily refilled token bucket, and with a theoretical-arrival-time test (also called virtual scheduling, or GCRA). It reports any packet on which they disagree, and times both. It can also tell you what contract a trace needs.

## Replay a trace
Build the program with `stet build -o tmp/policer`. Then give `replay` a rate in bytes per second, a burst size in bytes, and a trace. Each line of the trace has a packet's size in bytes and its arrival time in nanoseconds.

    $ printf '2 0\n1 333333333\n1 333333334\n' | tmp/policer replay --rate 3 --burst 2 --list-marked
    marked packet 1 (1 B at 333333333 ns)
    packets:           3
    token bucket:      2 passed, 1 marked
    arrival-time test: 2 passed, 1 marked
    disagreements:     0
    times:             too few packets to measure (under 100)

Packets are numbered from 0. The bucket starts full, and packet 0 empties it. At 3 B/s the next byte is earned after 333,333,333⅓ ns, so packet 1 is just too early, and packet 2 passes. Both methods count in billionths of a byte, so nothing is rounded.

Name a file to read that in place of standard input, and add `--header` if its first line has column names. A trace of 100 packets or more is timed, and its report ends like this:

    token bucket:      2.30 ns per packet
    arrival-time test: 1.98 ns per packet
    faster:            arrival-time test, 1.16x

## Find the contract that a trace needs
For each `--rate`, `fit` gives the smallest burst size at which `replay` marks nothing, and for each `--burst`, the smallest rate. After the colon come the packets to blame.

    $ printf '2 0\n1 333333333\n1 333333334\n' | tmp/policer fit --rate 3 --burst 2 --burst 1 --burst 4
    packets:           3
    offered:           4 B in 333333334 ns (11 B/s)
    rate 3 B/s needs burst 3 B: packets 0 to 1 (3 B in 333333333 ns)
    burst 2 B needs rate 6 B/s: packets 0 to 2 (4 B in 333333334 ns)
    burst 1 B has no rate high enough: packets 0 to 0 (2 B in 0 ns)
    burst 4 B needs rate 0 B/s

## Benchmark from sparse to saturating
`bench` times both methods on five traces that it makes, with random (Poisson) arrivals and sizes from 64 to 1,500 bytes, but none over the burst size. `load` is the rate that a trace offers, as a share of the contract's. You can set `--rate`, `--burst`, `--packets` and `--seed`. Your times will differ from these.

    $ tmp/policer bench
    rate 125000000 B/s, burst 15000 B, 100000 packets a trace, times per packet
    trace        load  marked  disagreements   bucket  arrival-time  faster
    sparse         1%       0              0  2.46 ns       2.28 ns  arrival-time test, 1.08x
    light         50%       0              0  2.53 ns       2.26 ns  arrival-time test, 1.12x
    matched      100%    2118              0  2.82 ns       2.62 ns  arrival-time test, 1.07x
    overloaded   200%   36305              0  2.39 ns       2.11 ns  arrival-time test, 1.13x
    saturating  1000%   74576              0  2.38 ns       2.12 ns  arrival-time test, 1.12x

## What's proved
**The verdicts,** for every rate, burst size and trace:
- Given the same contract and packets, both methods give every packet the same verdict.
- No credit is invented. Over any stretch of the trace, the bytes that pass are at most the burst size plus what the rate earns in that time.
- No credit is lost. A packet is marked only if passing it would have put some stretch over that limit.
- The bucket never holds more than the burst size, and a marked packet changes neither method's state.
- Deciding a packet never overflows, crashes, or allocates or frees memory.

**The answers of `fit`,** for every question and trace:
- A replay of the same packets marks nothing with the answer or anything larger, and marks a packet with anything less. `fit` says that nothing is enough just when that's so.
- The packets to blame are the right ones, and their bytes and time are right. So are the count of packets, the bytes offered and the mean rate.
- The search never overflows or crashes, short of 2^56 packets.

**Reading,** whatever the bytes are. The input is cut into pieces of whole lines, and that cutting is only tested.
- A piece gives exactly the packets on its lines, or its first bad line is refused for the right reason, with no crash. The line's number is right, given how many lines came before the piece.
- A time that goes backward is refused with its packet's index, inside a piece or between two pieces of a large file.
- A packet or a bad line that follows a CR, as if that had ended a line, is never skipped. A comment is refused if it holds a CR and then text, and the check on a header of any length refuses it just when it has such text.
- A very long line is shortened to save memory, and that never changes its packet or its error. Each buffer that a large file is read into stays at about two pieces, and gathering small pieces never loses, repeats or moves a packet.

**The results:**
- The counts of packets and of passes match the verdicts.
- In each batch of packets, the disagreements that are found are exactly those whose verdicts differ. Its listing has just the marked ones, in order, with the right numbers.
- A trace has times just when it has 100 packets or more.
- `replay` and `bench` exit with 1 only if they found a disagreement, and after policing they exit with 0 only if they found none. A refused trace gets exit code 2 and no report.

The proofs don't follow packets from one core to another. So **every run checks** that both methods, and each of `fit`'s questions, get all of the packets that were read or made, in order. It would crash if they didn't.

## What's only tested
- **Options:** reading them, refusing a repeated one, passing the contract to the methods, and pairing `fit`'s questions with their answers.
- **Input:** cutting it into pieces, reading each once and in order, dropping a byte-order mark, joining a shortened line to the rest of it, and how much is read of a file that grows or shrinks. For a pipe or a small file, so is carrying the line number and the last time from piece to piece.
- **Refusals:** that `fit` refuses just the traces that `replay` does, and that `--header` checks and skips all of line 1 and no more.
- **Sharing the work among cores,** which is simulated in many orders, and gathering the batches' listings and disagreements.
- **Output:** wording and writing the reports, warnings and errors, and working out the marked count from the passes. Only tests show that exit code 2 always means an error, and that `fit` otherwise exits with 0.
- **Times:** making `bench`'s traces, all of the timing, and that `faster` agrees with the two times, even on busy cores.
- **Memory:** what reading a pipe or a small file takes. A whole run's memory was measured by hand.

The real methods never disagree, so the report of a disagreement is tested by giving them different burst sizes. Both methods are also tested against a plain model, a nanosecond either side of rounding boundaries, and `fit` against a search by repeated replays.

## Details and limits
### Options and exit codes
Sizes, times and the burst go up to 2^64 − 1, and the rate to 2^63 − 1. `bench` needs `--packets` to be at least 100.

`replay` and `bench` refuse an option that takes a value and is given twice, even with the same value. Repeating `--header` or `--list-marked` is harmless. `fit` needs at least one `--rate` or `--burst`, and either may be repeated. It answers the rates first, in the order given, and then the bursts.

| Exit code | Meaning |
|-|-|
| 0 | The methods agree, or `fit` has answered, even if nothing is enough. |
| 1 | The methods disagree on a packet. |
| 2 | An option is bad, the output (help included) can't be written, or the trace is bad, as when its time goes backward. `replay` and `fit` give the same errors for a trace. |
| 141 | The output's reader stopped early, as `head` does, and the run ended quietly. |

### Lines and headers
Blank lines and lines that begin with `#` are skipped, and don't count as packets.

Only an LF ends a line, and a CR is white space, so CR LF endings are fine. But a trace with bare CR endings is all one line, and could pass for a comment or a header. So a comment is a bad line if it has a CR after its `#` and then anything but white space. So is a header with such text after any CR, whether or not it's a comment.

Otherwise `--header` skips line 1 whatever it holds. It may be of any length, needn't be UTF-8, and may be blank, a comment or what looks like a packet. It's never counted as a packet, but it's still line 1 in errors. Column names on line 2 are refused. Input that's empty, or has only a header, with or without a line ending, is an empty trace.

### A capture that's still being written
A file is read only up to the size that it had when it was opened, whether it's named or redirected with `<`. **Packets that are added during the run are left out, with no warning,** so wait until the capture has ended. A pipe is read until its writer closes it. Standard input that's already partly read, or open for writing too, is read until a read finds no more.

A half-written last line is read as if it ended there. That usually refuses the trace, because the line lacks a field or its time goes backward. But if the time's first digits don't go backward, as on the first packet, the packet is counted with that wrong time.

A file of any size that shrinks is refused with `it's busy`, as soon as a read finds it too short. Other changes to it aren't noticed.

### The report of `fit`
`offered` has all the bytes, the time from the first arrival to the last, and the mean rate, rounded down. The mean is left out if that time is 0.

The packets to blame come from a replay with one less than the answer. They end at the first packet that's marked, and start at the last one, up to and including that, which finds the bucket full. If even the largest value that `replay` takes would mark a packet, the line says `has no rate high enough` or `has no burst large enough`, and its packets are found with that value.

### Speed and memory
A trace of any length, with lines of any length, is read once and takes a few MB. A header adds only the time to read it. A file of 4 MiB or more is *large*, and is shared among up to 8 cores, as are `fit`'s questions about it. Reading is quickest when the lines all have the same spacing and no comments come between them. On 20 million packets, `fit` takes about half a second for a `--rate` and about one for a `--burst`, and a pipe adds about a third of a second.

Two things take more memory:
- **`--list-marked`** adds about 5 bytes for each marked packet, since nothing is printed until the whole trace is known to be valid, and a few MB for each core that shares the work.
- **`fit --burst` needs more if the traffic keeps getting faster,** packet after packet, since a later packet could put the blame on any of those. It keeps 48 bytes for each, and up to twice that as its room grows. It lets a packet go once the traffic has slowed, or the answer so far would refill the bucket after it. At worst, with evenly spaced packets that are each larger than the last, and a burst that holds them all, 20 million take about 1 GB for each `--burst`.

### How the methods are timed
Each method decides the packets one after another, on one core at a time, with the packets in that core's cache. The times are taken in several rounds.
- **A trace of up to 131,072 packets is policed again and again,** for about 10 ms a method. For a large file, that limit is 16,384. Each pass also starts the method and allocates its list of verdicts, which is why a very short trace isn't timed.
- **A longer trace is timed as it's policed,** each packet once, in laps of up to 2,048 packets. Packets that are far apart in a file are gathered first, to fill the laps. The laps are dealt out in turn to up to 100 rounds. With only a lap or two in a round, the median is that of the trace's usual stretch, and not its mean.

The ratio of the two methods is the median of their ratios round by round, and the two times are in that ratio. One is a method's median round, and the other is worked out from it. An interruption only adds time, so the median that gives the lower times is the one that's used.

`faster` names the method with the shorter time, and gives the longer time divided by the shorter, before rounding. It says `too close to tell` unless the ratio is over 1.05, more rounds point that way than chance would explain, and the times print differently. So uneven rounds can make it say that of times that are well apart. If the clock can't time the rounds, it says `too quick to measure`, and each time is just that method's median.

### What changes the times
For the quietest figures, set `STET_CORES=1` and use a long trace, since other cores go on reading or generating while a lap is timed. The figures here are from one machine, with that setting. The methods use 64-bit integers, unless the burst is over 2.3 GB or the rate earns that much every few packets. Then they need 128 bits.
- **A busy machine can raise both times together.** On a core that's shared with one busy process, a row's times may be twice the next row's, or more. The ratio is much steadier, though it may shrink until it's too close to tell. It varies more once a trace is so long that every round is interrupted, and at worst the wrong method could come out ahead.
- **In 64 bits, packets that are larger than the burst size matter.** While no packet is, as in `bench`, the load makes little difference. But both methods branch on that size, so an unpredictable mix of packets over and under it can triple both times. Random sizes from 64 to 1,500 B at `--rate 10000000000` took both about 9 ns with `--burst 782`, and 3 to 6 ns with `--burst 15000`. A trace of a thousand packets or so hides this, since the processor learns it as it's repeated.
- **In 128 bits, marks slow the bucket alone.** It takes about twice its 64-bit time while packets pass, and up to about four times when passes and marks are mixed. The arrival-time test takes about one and a half times its own, at any load. `bench --burst 3000000000 --packets 40000000` gave the bucket 4.70 ns when sparse and 9.78 ns when overloaded, against 2.6 ns with the default burst. The arrival-time test stayed at 3.95 ns.
- **With a large burst, a trace may be too short to empty the bucket,** and its row in `bench` then times passing traffic alone. If that happens to the overloaded or the saturating trace, a line on standard error after the table says to use more `--packets` or a smaller `--burst`. The exit code doesn't change.

## A map of src/
Start with main.stet, and follow `replay` through replay.stet, rig.stet and policer.stet to the two methods. Each name below is a .stet file.

| Job | Where it is |
|-|-|
| The commands | `main` reads the options and prints. `replay`, `fit` and `bench` each run one command, and `synthetic` makes `bench`'s traces. |
| The data | `traffic` has contracts and packets, and `trace` a batch of packets in order. |
| The two methods | `token_bucket` and `arrival_time` decide a packet, and `narrow` lets them use 64 bits. |
| Running them | `policer` takes one method through a trace, and has the main claims. `rig` runs both side by side, and `comparison` counts their verdicts. |
| Timing them | `stopwatch` takes the times, and `short_trace` decides which traces are repeated. |
| Fitting | `fitter` takes one question through a trace, by `least_burst` or `least_rate`, which share `stretch`. |
| Reading | `batches` opens a trace, `pieces` cuts it up, `trace_file` parses the lines, and `joining` puts a large file's pieces in order. `line_shape` is the fast parser, and `header`, `after_cr` and `long_line` deal with odd lines. |
| Sharing among cores | `relay` hands each step's state from core to core, so that it sees the batches in order. |
| Output | `report` has the wording. `marks` keeps the marked packets, and `listing` words them, with `decimal`. |
| What the proofs mean | `conformance` says when a packet passes, and `envelope` that no credit is invented or lost. `sufficiency` says when `fit` is right, and `backlog` what its searches keep track of. `trace_format` says what a line means. The lemmas are in proofs/. |

A module's tests are in the .tests file beside it, and those of whole commands are in src/end_to_end/. The scripts in test/ run the built program on large inputs. To check a change, run `stet prove --thorough` and then `stet test --thorough --scripts`.

Run the scripts in slow/ by hand, as in `PROGRAM=tmp/policer slow/fair_times.sh`. That one checks that a trace's layout doesn't favor either method, so run it on a quiet machine after a change to the reading or the timing. memory.sh measures a long listing's memory, and fit_memory.sh measures `fit`'s.
