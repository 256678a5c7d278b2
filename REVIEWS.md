# Reviews

## 2027-01-08, at 514c205
I found one bug, which is older than marks, and none in marks themselves. The runs below are simulated. Unless a line says otherwise, they have one worker, the default options, empty queues and README's three levels, which compress 400, 60 and 3 MB/s and leave 50%, 35% and 27%.

### Tried, with nothing wrong
- 400 random runs from a fresh project, with reports out of order and a changing number of workers. A mark went on and straight off before every step. All 299,585 choices, and the waits and predictions beside them, matched the package from before marks. The bytes saved were exact.
- 3,000 runs of one block size beside an unmarked twin. Every trial that the twin made during the mark came straight after it, least effort first.
- Blocks of 2^56 bytes up to the totals' limit, the longest timings, the largest options, an empty kind, and levels that are empty texts or optionals.
- Runs of 30,000 blocks of two kinds, at 1 MB/s to 10 GB/s. With 1 or 8 workers they took at most 3% longer than at the best fixed level, and with 64 at most 12%.

### Bug: after one kind's large blocks, thousands of smaller reports barely count
**Input.** Mark "video". Over a link of 2 MB/s, send 20 "logs" blocks of 100 kB, and then 8 "video" blocks of 100 MB. The link then speeds up to 200 MB/s. Send 10,000 more "logs" blocks of 100 kB. Report each block and its send before choosing the next. Each kind keeps to one size, as README advises.

**Right answer.** README says that "estimates follow roughly the last eight reports, weighted by size". So after a hundred sends that all show 200 MB/s, 100 kB should be predicted to take about 0.5 ms, and the 10,000 blocks should take about 5 s. That's what happens if the video blocks have 100 kB too (0.5 ms and 5.1 s).

**What it did.** It predicted 49.7 ms after 100 such sends, 46.7 ms after 1,000 and 16.9 ms after 10,000. So 9,866 blocks got the middle level while the link waited, and they took 19.3 s. With all sizes ten times as large, they took 193 s, against 51 s.

**Shortest form.** Call `record_send(100_000_000, 100s)`, and then `record_send(100_000, 1ms)` 100 times. `waits(Queues { link: 100_000 }).link` is 90 ms, where about 1 ms is right.

**The bottleneck is out of date in the same way,** though README says that it's "for recent blocks". At 100 MB/s, run a kind's three first trials on blocks of 100 MB, and then send a marked kind's blocks of 100 kB. `bottleneck()` says `:processor` for 2,405 of those, though none takes any processor time.

meter.tests means 10-byte blocks not to erase what 1 MB ones showed, so some of this is deliberate. But neither README nor NOTES warns of it for blocks of an ordinary size, or between kinds.

### Known gaps that could hurt a user, for the owner to decide
README or NOTES names each of these, and I saw each. Earlier tickets accepted those with a †.
- **A retest after a tiny trial can fall on a huge block.** At 1 GB/s, ten blocks of 1 GB took 361 s after three of 1,000 bytes, and 10 s after three of 5,000. †
- **A clock of whole milliseconds** made a run take 7.4 times as long, with 12 kB blocks at 10 GB/s and 16 on their way.
- **`choose` goes through the whole queue,** even for a marked kind. Choosing for 25,000, 50,000 and 100,000 marked blocks up front really took 2.5, 10 and 40 s. README says 19 s for 100,000. †
- **A deep queue of very uneven blocks** made a run 39% longer, as README says. †
- **A pause in a first trial is believed,** and that's when a compressor is likeliest to be cold. One second in the fast level's trial shut it out until block 8,066. At 100 MB/s, 10,000 blocks of 1.2 MB took 116 s, and not 92. †
- **Passing through is predicted to be free.** In README's example, 969 of 1,000 blocks went the slower way. †
- **The bottleneck counts idle workers.** With eight workers but one in use, 8 ms to compress and 2 ms to send, it names the link. †
- **A block that's reported twice counts twice,** with no warning. One that saved 900 bytes gave a total of 1,800.
- **A mark wins over reports,** which is NOTES' open question. A kind that was reported to save 90% is still passed through.
- **A retest that fell due under a mark can skip blocks that aren't empty,** though TICKET.md says that it comes with the next. In its case 5, if blocks from 101 on have 1 MB, the retest is block 108, and not 101. That keeps NOTES' rule 11, so one of the two has to give way.
