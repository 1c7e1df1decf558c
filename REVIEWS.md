# Reviews

## 2027-01-07, at 3f2b47a (after `--header`)
**No bug found.**

Tried on the built program:
- 8,200 generated traces against a separate model in Python, each from a named file, a redirect and a pipe, with 1 to 8 cores asked for. `replay --list-marked` ran on all, and `fit` on those of under 5,000 packets. They had numbers up to the limits, ties, bad lines, byte-order marks, odd headers, and lines of up to several MB. 2,500 were large enough to be shared among cores.
- Large files with up to nine bad lines, many at the edges of pieces. The first was always the one refused.
- 20 million packets with and without a header, a 500 MB header, a header sent a byte at a time, and 4,000 questions in one `fit`.
- A file that's cut short, truncated or replaced while in use, or reached through a link. A trace given twice, gzip, UTF-16, and the program's own output.
- A terminal, a FIFO, half-read standard input, pipes that stall for two minutes, a full disk, closed streams and signals.
- Odd option values, and `bench` at the ends of its ranges.

### For the owner to decide
None of these breaks a rule in README.md or NOTES.md. The one that could hurt most is first.
1. **With `--header`, a CR trace in the wrong format is reported as empty and clean.** `printf 'size,time\r1500,0\r1500,1\r' | policer replay --header --rate 125000000 --burst 15000` prints `packets: 0` and exits with 0, and so does such a file of 20 million lines. Without `--header`, or with LF endings, it's refused. This is the open question in NOTES.md.
2. **Some headers that hide no packet are refused,** though the ticket lets a header be a comment. `# a\rb\n1500 2\n` is refused at line 1, while `a\rb` as the header is skipped. Rule 8 asks for this.
3. **Lines added to a large file during a run are left out, with no warning.** So the report on a capture that's still being written covers only what was there at the start. A file that shrinks is refused.
4. **`fit --burst` can take a lot of memory,** as README.md warns: 965 MB for one `--burst` on 20 million ever larger packets.
5. **`replay` takes the last of a repeated `--rate`, with no warning,** though `fit` answers each. The report doesn't say which was used.
6. **On a busy machine, `faster` can contradict the times beside it.** One row of `bench --packets 100` had the bucket at 3.69 ns and the arrival-time test at 3.79 ns, and called the latter faster by 1.06x. README.md says that the ratio is taken round by round.

## 2027-01-07, at 0cc7b27 (a second look, where the first didn't go)
**No bug found.**

Tried on the built program:
- 1,650 generated traces of 300 to 600,000 packets against a separate model, with `replay --list-marked` and about 22,000 of `fit`'s answers and stretches, which were found by repeated replays. They had ramps, sawtooths, ties, huge sizes and single corrupted bytes. 420 were large enough to be shared among cores.
- 490 of those ran under valgrind, which hides AVX-512, so that the code for other processors was tried too.
- 36,000 runs on 2 to 8 cores, six at a time, looking for a race or a hang: a bad line early, midway or last, a full disk, a closed pipe, `bench` running out of time, and a run that's stopped and continued. Each case always ended the same way.
- 4.3 billion packets through a pipe, 300 million blank lines, a header of 100 million CRs, a size with 500 million leading zeros, and 5 GB of NULs after a trace.
- `fit --burst` on 20 million packets that keep getting faster, with bursts that hold only some of them. Its memory stayed within what README.md says.
- `bench`'s marks against a separate Poisson simulation, and one seed on 1 to 256 cores and without AVX-512.
- The times, on both sides of 131,072 packets and of 64 bits, with few or many marks, and on a core that's shared.
- Sockets, a reset connection, non-blocking pipes, `/dev/stdin`, `<(…)`, a deleted file, odd file names, output appended to the trace, and low limits on file size, open files and the stack.

### For the owner to decide
The first review's six points still stand. These are all about the times, and no verdict or answer is affected. The figures are from one machine.
1. **README.md understates how much the traffic changes the times.** It says that both methods take about twice as long in 128 bits, and that in 64 neither branches on a verdict. The times that are printed seem true, but in two cases a reader wouldn't expect them:
   - In 128 bits, marks slow the bucket alone. With `STET_CORES=1 policer bench --burst 3000000000 --packets 40000000`, it took 5 to 6 ns on the sparse trace and 10 to 12 ns on the overloaded one, about four times its 64-bit time. The arrival-time test took 4 to 5 ns on both, so its lead went from 1.3x to 2.5x.
   - In 64 bits, packets that are larger than the burst slow both. On random sizes from 64 to 1,500 B at `--rate 10000000000`, both took about 3 ns with `--burst 15000`, and 8 ns with `--burst 782`. `bench` makes no such packets.
2. **The two times in a row can be far apart by chance,** which is the first review's point 6, but much larger. With one busy process on the same core, `bench --packets 100000000` printed `7.02 ns  2.88 ns  arrival-time test, 1.09x`. With nothing else started, one run printed `3.12 ns  18.32 ns  too close to tell`, and in 300 more, 4 rows of 1,500 had times over 1.5x apart. `faster` was nearly always the figure to trust, but nothing in the report says so.
