# Reviews

## 2027-01-07, at 3f2b47a (after `--header`)
**No bug found.**

Tried on the built program:
- 8,200 generated traces against a separate model in Python, each from a named file, a redirect and a pipe, with 1 to 8 cores asked for. `replay --list-marked` ran on all, and `fit` on those of under 5,000 packets. They had numbers up to the limits, ties, bad lines, byte-order marks, odd headers, and lines of up to several MB. 2,500 were large enough to be shared among cores.
- Large files with up to nine bad lines, many at the edges of pieces. The first was always the one refused.
- 20 million packets with and without a header, a 500 MB header, a header sent a byte at a time, and 4,000 questions in one `fit`.
- A file that's cut short, truncated or replaced while in use, or reached through a link. A trace given twice, gzip, UTF-16, and the program's own output.
- A terminal, a FIFO, half-read standard input, pipes that stall for two minutes, a full disk, closed streams and signals.
- Odd option values, and `bench` at the ends of its ranges.

### For the owner to decide
None of these breaks a rule in README.md or NOTES.md. The one that could hurt most is first.
1. **With `--header`, a CR trace in the wrong format is reported as empty and clean.** `printf 'size,time\r1500,0\r1500,1\r' | policer replay --header --rate 125000000 --burst 15000` prints `packets: 0` and exits with 0, and so does such a file of 20 million lines. Without `--header`, or with LF endings, it's refused. This is the open question in NOTES.md.
2. **Some headers that hide no packet are refused,** though the ticket lets a header be a comment. `# a\rb\n1500 2\n` is refused at line 1, while `a\rb` as the header is skipped. Rule 8 asks for this.
3. **Lines added to a large file during a run are left out, with no warning.** So the report on a capture that's still being written covers only what was there at the start. A file that shrinks is refused.
4. **`fit --burst` can take a lot of memory,** as README.md warns: 965 MB for one `--burst` on 20 million ever larger packets.
5. **`replay` takes the last of a repeated `--rate`, with no warning,** though `fit` answers each. The report doesn't say which was used.
6. **On a busy machine, `faster` can contradict the times beside it.** One row of `bench --packets 100` had the bucket at 3.69 ns and the arrival-time test at 3.79 ns, and called the latter faster by 1.06x. README.md says that the ratio is taken round by round.
