# Reviews

## 2027-01-08, at 514c205
I found one bug, which is older than marks, and none in marks themselves. The runs below are simulated. Unless a line says otherwise, they have one worker, the default options, empty queues and README's three levels, which compress 400, 60 and 3 MB/s and leave 50%, 35% and 27%.

### Tried, with nothing wrong
- 400 random runs from a fresh project, with reports out of order and a changing number of workers. A mark went on and straight off before every step. All 299,585 choices, and the waits and predictions beside them, matched the package from before marks. The bytes saved were exact.
- 3,000 runs of one block size beside an unmarked twin. Every trial that the twin made during the mark came straight after it, least effort first.
- Blocks of 2^56 bytes up to the totals' limit, the longest timings, the largest options, an empty kind, and levels that are empty texts or optionals.
- Runs of 30,000 blocks of two kinds, at 1 MB/s to 10 GB/s. With 1 or 8 workers they took at most 3% longer than at the best fixed level, and with 64 at most 12%.

### Bug: after one kind's large blocks, thousands of smaller reports barely count
**Input.** Mark "video". Over a link of 2 MB/s, send 20 "logs" blocks of 100 kB, and then 8 "video" blocks of 100 MB. The link then speeds up to 200 MB/s. Send 10,000 more "logs" blocks of 100 kB. Report each block and its send before choosing the next. Each kind keeps to one size, as README advises.

**Right answer.** README says that "estimates follow roughly the last eight reports, weighted by size". So after a hundred sends that all show 200 MB/s, 100 kB should be predicted to take about 0.5 ms, and the 10,000 blocks should take about 5 s. That's what happens if the video blocks have 100 kB too (0.5 ms and 5.1 s).

**What it did.** It predicted 49.7 ms after 100 such sends, 46.7 ms after 1,000 and 16.9 ms after 10,000. So 9,866 blocks got the middle level while the link waited, and they took 19.3 s. With all sizes ten times as large, they took 193 s, against 51 s.

**Shortest form.** Call `record_send(100_000_000, 100s)`, and then `record_send(100_000, 1ms)` 100 times. `waits(Queues { link: 100_000 }).link` is 90 ms, where about 1 ms is right.

**The bottleneck is out of date in the same way,** though README says that it's "for recent blocks". At 100 MB/s, run a kind's three first trials on blocks of 100 MB, and then send a marked kind's blocks of 100 kB. `bottleneck()` says `:processor` for 2,405 of those, though none takes any processor time.

meter.tests means 10-byte blocks not to erase what 1 MB ones showed, so some of this is deliberate. But neither README nor NOTES warns of it for blocks of an ordinary size, or between kinds.

### Known gaps that could hurt a user, for the owner to decide
README or NOTES names each of these, and I saw each. Earlier tickets accepted those with a †.
- **A retest after a tiny trial can fall on a huge block.** At 1 GB/s, ten blocks of 1 GB took 361 s after three of 1,000 bytes, and 10 s after three of 5,000. †
- **A clock of whole milliseconds** made a run take 7.4 times as long, with 12 kB blocks at 10 GB/s and 16 on their way.
- **`choose` goes through the whole queue,** even for a marked kind. Choosing for 25,000, 50,000 and 100,000 marked blocks up front really took 2.5, 10 and 40 s. README says 19 s for 100,000. †
- **A deep queue of very uneven blocks** made a run 39% longer, as README says. †
- **A pause in a first trial is believed,** and that's when a compressor is likeliest to be cold. One second in the fast level's trial shut it out until block 8,066. At 100 MB/s, 10,000 blocks of 1.2 MB took 116 s, and not 92. †
- **Passing through is predicted to be free.** In README's example, 969 of 1,000 blocks went the slower way. †
- **The bottleneck counts idle workers.** With eight workers but one in use, 8 ms to compress and 2 ms to send, it names the link. †
- **A block that's reported twice counts twice,** with no warning. One that saved 900 bytes gave a total of 1,800.
- **A mark wins over reports,** which is NOTES' open question. A kind that was reported to save 90% is still passed through.
- **A retest that fell due under a mark can skip blocks that aren't empty,** though TICKET.md says that it comes with the next. In its case 5, if blocks from 101 on have 1 MB, the retest is block 108, and not 101. That keeps NOTES' rule 11, so one of the two has to give way.

## 2027-01-08, a second review, at 327b6db
I looked where the review above didn't, mostly at choices that keep the chooser from learning that it's wrong. I found two new bugs, and a new way into the one above. Links are simulated, and so are compressors, apart from zlib. Unless a line says otherwise, a run has one kind, one level, one worker and the default options, and each block is reported and sent before the next is chosen.

### Tried, with nothing wrong
- 600 random pipelines with noisy timings, up to 22 levels, 5 kinds and 32 workers, and a source that's paced or flat out. After 500 blocks to learn, 593 were within 6% of the best fixed level, and the worst took 17% longer.
- A caller built as JavaScript, with records as its levels, blocks up to 2^49 bytes and up to 2^63 - 1 workers. All 40,000 choices, waits and totals matched the native build's.
- The demo, and a pause in the compressor among blocks within four times of one size.

### Bug 1: a kind that shrinks by 82% is passed through as incompressible for good
**Input.** Send 11,000 blocks of 1 MB at 10 MB/s. The level takes 2.5 ms and leaves a tenth, except that blocks 1, 12, 23 and every 11th after them don't shrink. A table of 11 columns that begins with a random id is like that.

**Right answer.** Retests are there to find out that a kind shrinks, and ten blocks in eleven do. So the run should take about 228 s, as it does if the cycle starts one block later. With those blocks at random places, block 1 still among them, it takes 231 s.

**What it did.** All 334 trials (blocks 1, 34, 67 and so on) fell on blocks that don't shrink. The other 10,666 were passed through as `:incompressible`, nothing was saved, and the run took 1,101 s. Ten times as many blocks didn't end it.

With real zlib at level 1, 5,000 blocks of 64 KiB of logs or random bytes took 329 s at 1 MB/s, against 58 s with the cycle shifted. It's the same with cycles of 3 or 33, or with 8 blocks on their way, but not with cycles of 10 or 12. With two levels of 400 and 3 MB/s, cycles of 5 and 13 left every block but the trials uncompressed too. No run with three or more levels did.

README's schedule and the tickets' cases fix which blocks are trials, so a cure may need the owner's word. Nothing warns of this.

### Bug 2: one pause shuts a level out of a kind's large blocks, and no retest ever comes
**Input.** Send 120,000 blocks at 50 MB/s, with four on their way and the true queue lengths. They repeat one of 1 MB and five of 10 kB. The level leaves a quarter, and takes 300 µs to start plus 1 µs for each 400 bytes. Block 601, a large one, takes 1 s instead.

**Right answer.** NOTES' rule 4 says that no report stops trials for good, and README's "Pauses" has a retest settle a sudden report. So the run should take about 170 s, since it takes 169 s with no pause.

**What it did.** There was no trial after block 1. Most small blocks still got the level, but all 19,899 later large ones were passed through, and the run took 408 s. At the end, 1 MB was predicted to take 32.5 ms to compress, and not 2.8 ms.

It's as slow with noisy timings, or with 2, 5 or 6 blocks on their way. It recovered with 1, 3, 8 or 16, with the sizes in random order, or with no time to start. README warns that uneven blocks can be slow, and says that each use of a level puts its retest off, but not that one pause can last for good.

### Bug 3: one slow send costs minutes, even with one kind and one block size
This widens the bug in the review above, which needed large blocks and then small ones.

**Input.** Send 10,000 blocks of 1 MB at 1 GB/s. The level takes 50 ms and leaves 1,000 bytes, much as xz does on the zeros of a disk image. Block 100's send takes 1 s.

**Right answer.** "Estimates follow roughly the last eight reports", so the run should take 11 or 12 s. It takes 10.3 s with no slow send.

**What it did.** After 1,000 more sends at full speed, a 1 ms send was still predicted to take 110 ms. It compressed 4,857 blocks while the link waited, and took 249 s. If the level leaves 10,000 bytes, it took 35 s. With 8 blocks on their way, it recovered (13 s).

### More gaps that could hurt a user, for the owner to decide
- **The bottleneck can name the link while the processor never rests.** With README's three levels, 32 blocks of 1.2 MB on their way and 5 MB/s, the processor was busy 100% of the time and the link 98%, yet 82% of the answers were `:link`. At 15 MB/s both were always busy, and the answers were 65% `:link`, 15% `:processor` and 20% `:balanced`. README only says "for recent blocks".
- **Until the first send is reported, only trials are compressed,** which NOTES says and README doesn't. With those levels and blocks at 2 MB/s, 1,000 that were chosen up front took 588 s, against 201 s with 32 on their way.
- **A harmless sudden report can get a much later pause believed.** Among 64 kB blocks that take 160 µs, block 101 had 100 bytes and took 5 µs. The next retest was block 5,109, and a 1 s pause in it shut the level out until block 30,134. Without the tiny block, it was back at 5,202.
- **The cost of choosing grows faster than the number of levels.** At 1 GB/s, with every level too slow to use, choosing and reporting a block and its send took 0.3 µs with 3 levels, 4 µs with 22 and about 60 µs with 100. README says 50 ns and 1 µs for the first two.
