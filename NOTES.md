# Notes

## Open questions
- **What if a kind shrinks by a hair?** SPEC.md wants both the earliest predicted delivery and incompressible kinds passed through, but on a slow link even a saving of 0.1% arrives sooner. So that both rules hold, a saving under `min_savings_percent` (2 by default) is predicted as no saving. Set it to 0 to chase every byte.
- **Is there one processor, and do blocks stay in order?** SPEC.md says "the processor" and "the link", so predictions assume one of each, and that a block which is passed through still waits its turn. With a pool of compressors, the processor's wait is overestimated: in a simulation with eight of them and a 1 GB/s link, a run took 47% longer than at the best fixed level. The alternative is an option for their number.
- **Should the earliest delivery win even when it slows the whole run?** SPEC.md says so, and it does. But with a deep queue and very uneven blocks, those behind a large one spend processor time that later ones need. In a simulation with 32 blocks on their way, sizes from 12 kB to 12 MB and a 200 MB/s link, a run took 39% longer than at the best fixed level.
- **Should passing through be priced from its reports?** It's predicted to be free, which is what makes it the earliest choice for an incompressible kind. If it really takes 10 ms, and a level halves a block in 15 ms, a link that needs 20 ms a block gets 97% of them uncompressed, each in 30 ms and not 25. Pricing it would let SPEC.md's two rules disagree.
- **How many blocks can be waiting for the processor?** Each is priced exactly, so `choose` takes time in proportion to them, and with thousands of small blocks it can cost more than compressing one. The alternative is to merge them and predict less exactly.

## Rules that must always hold
1. Outside trials, no other level is predicted to deliver my block sooner than the chosen one.
2. If two levels would deliver it at the same time, I get the one with less effort. Passing through is the least.
3. A kind that was found incompressible is passed through, apart from scheduled retests.
4. Trials don't crowd out my real work, and neither a large block nor any report stops them for good.
5. The bytes reported as saved are exactly my input bytes minus my output bytes, even if that's negative.
6. A report that's refused changes nothing.
7. A kind isn't called incompressible while all of some level's blocks save `min_savings_percent`, even if they save exactly that. It is once every level is measured and none of their blocks do.
8. A report about one kind or level doesn't change what's known of another.
9. Every block that I report counts toward the bottleneck, even one that was passed through.
10. In whatever order I report blocks, an earlier one's report never erases a later one's.
11. After a trial of 4,096 bytes or more, a level's retest gets at most 4 ÷ gap of the kind's bytes since that trial, its own included. The gap is `retest_interval` × the number of levels.
12. A sudden report never brings a retest sooner than a gap × the last trial's size.

## Other rules
- Until the link has been measured, it's taken to be instant, so only trials are compressed.
- A level that hasn't been measured on a kind has no prediction, and is only chosen for a trial. A trial that's never reported is repeated on the usual schedule.
- A `Choice` that's built without a `number`, or has one that the chooser hasn't reached, counts as the latest so far. Numbers stop at 2^63 - 1.
- A level that makes a kind larger is predicted to leave it the same size.
- An empty block is passed through, and is never a trial.
- A level's largest block since its last trial can be one that went to any level, itself included. Only its next trial forgets it.
- A wait of 2^63 - 1 bytes or more never ends, since the count stops there.
- The retest that settles a sudden report is one that was chosen after that block. An earlier trial's late report doesn't, and nor does a repeat of the sudden one.
- That retest settles the matter even if a later block at its level was reported first. It then replaces nothing, so the sudden report stays in the level's speed.
- A report within a part in a trillion of ten times as long isn't sudden, since speeds are rounded.
- If several levels are due for a trial, the one with the least effort goes first.
- Passing through is predicted to take no processor time, whatever is reported for it.
- A block that's partly compressed is taken to have handed none of its output to the link yet.
- If `Queues.processor` has more bytes than the earlier choices account for, the extra ones are priced like recent blocks.
- A send of 0 bytes is a stall, and makes the link look slower. Stalls alone don't measure the link, so they only count once it has sent something.
- A block counts toward the totals when it's reported, and counts again if it's reported twice. A report that would take a total past 2^63 - 1 bytes is refused.
- The bottleneck goes by measured times and not by queue lengths, so one is named even when the source is too slow to keep either side busy.
