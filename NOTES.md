# Notes

## Rules that must always hold
1. With any number of workers, outside trials, no other level is predicted to deliver my block sooner than the chosen one. A tie goes to less effort, and passing through is the least.
2. A kind that was found incompressible is passed through, apart from scheduled retests.
3. No kind, marked or not, is called incompressible while all of some level's blocks save `min_savings_percent`, even if they save exactly that. A kind is called that once every level is measured and none of their blocks do.
4. The bytes reported as saved are exactly my input bytes minus my output bytes, even if that's negative.
5. Trials don't crowd out my real work. After a trial of 4,096 bytes or more, a level's retest gets at most 4 ÷ gap of the kind's bytes since that trial, its own included. The gap is `retest_interval` × the number of levels.
6. Neither a large block nor any report stops trials for good.
7. A sudden report never brings a retest sooner than a gap × the last trial's size, and no report is sudden if its level was known to take no time at all.
8. A report that's refused changes nothing.
9. An accepted report of a block counts toward the bottleneck, even if it was passed through. It finishes the queued block that has its choice's number, and no other. That block needs no more processor time, and its output is the size last reported.
10. A report about one kind or level doesn't change what's known of another.
11. In whatever order I report blocks, an earlier one's report never erases a later one's.
12. However large or slow earlier sends were, each send of 256 bytes or more takes an eighth off their weight.
13. Raising the number of workers, with nothing else changed, never makes a wait or a predicted delivery longer.
14. Changing the number of workers changes nothing that was learned, no total, and no retest's timing. Changing it back changes no answer.
15. A mark holds whenever no level is known to save enough on its kind. The kind then counts as incompressible, its blocks are passed through with that reason, and it gets no trials. At other times its verdict, choices and trials are those of an unmarked kind.
16. Putting a mark on or taking it off changes no prediction, no total, and nothing that's known of any kind or of the link. So marking an unmarked kind and taking the mark straight off again changes no answer.

## Other rules
- A level that hasn't been measured on a kind has no prediction, and is only chosen for a trial. A trial that's never reported is repeated on the usual schedule.
- A `Choice` that's built without a `number`, or has one that the chooser hasn't reached, counts as the latest so far, but finishes no block. Numbers stop at 2^63 - 1, which also stands for no number, so no report finishes a block that has it.
- Only its number says which block a report finishes. Its kind, size and level needn't match.
- A saving under `min_savings_percent` is predicted as none, so that passing an incompressible kind through is also its earliest delivery.
- A level that makes a kind larger is predicted to leave it the same size.
- While a mark holds, a retest falls due by the usual schedule, a fourth trial's longer wait included. It's then owed until it's made, even if a large block or a change of speed would since have put it off. It comes with the next block that isn't empty once the mark is off or gives way, unless that block is too large for rule 5. If such a block goes to that level on its merits, it counts like any other use.
- An empty block is passed through, and is never a trial. It's never queued either, since a length in bytes can't cover it, so any output that's reported for it adds to no wait.
- A level's largest block since its last trial can be one that went to any level, itself included, but isn't that trial's own block. Only its next trial forgets it. A quarter of it isn't rounded, and decides which uses put a retest off even if that's owed.
- A wait of 2^63 - 1 bytes or more never ends, since the count stops there.
- The retest that settles a sudden report is one that was chosen after that block. An earlier trial's late report doesn't, and nor does a repeat of the sudden one.
- That retest settles the matter even if a later block at its level was reported first. It then replaces nothing, so the sudden report stays in the level's speed.
- A report within a part in a trillion of ten times as long isn't sudden, since speeds are rounded.
- A level is only known to take no time at all if every report in its sums took none. One tick of the clock counts until a trial replaces it, however far it has faded.
- Only `choose` counts a trial toward every fourth. One that's never reported counts, and a report of one that was built by hand doesn't.
- If several levels are due for a trial, the one with the least effort goes first.
- A block that `Queues.processor` only partly covers, even a finished one, is taken to have handed none of its output to the link yet.
- If `Queues.processor` has more bytes than the earlier choices account for, the extra ones are priced like recent blocks.
- A send of 0 bytes is a stall, and makes the link look slower. Stalls alone don't measure the link, so they only count once it has sent something.
- A block counts toward the totals when it's reported, and counts again if it's reported twice. A report that would take a total past 2^63 - 1 bytes is refused.
- The bottleneck goes by measured times and not by queue lengths, so one is named even when the source is too slow to keep either side busy.
