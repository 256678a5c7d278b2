# Notes

## Rules that must always hold
1. With any number of workers, outside trials, no other level is predicted to deliver my block sooner than the chosen one. A tie goes to less effort, and passing through is the least.
2. A kind that was found incompressible is passed through, apart from scheduled retests. Only its blocks get the reason `:incompressible`, and all of them do outside trials.
3. No kind, marked or not, is called incompressible while all of some level's blocks save `min_savings_percent`, even if they save exactly that. A kind is called that once every level is measured and none of their blocks do, and an unmarked one never is while some level isn't measured.
4. The bytes reported as saved are exactly my input bytes minus my output bytes, even if that's negative.
5. Trials don't crowd out my real work. After a trial of 4,096 bytes or more, a level's retest gets at most 4 ÷ gap of the kind's bytes since that trial, its own included. The gap is `retest_interval` × the number of levels.
6. Neither a large block nor any report stops trials for good.
7. A sudden report (see Pauses) never brings a retest sooner than a gap × the last trial's size, and no report is sudden if its level was known to take no time at all.
8. A report that's refused changes nothing.
9. An accepted report of a block counts toward the bottleneck, even if it was passed through. It finishes the queued block that has its choice's number, and no other. That block needs no more processor time, and its output is the size last reported.
10. A report about one kind or level doesn't change what's known of another.
11. In whatever order I report blocks, an earlier one's report never erases a later one's.
12. However large or slow earlier sends were, each send of 256 bytes or more takes an eighth off their weight.
13. Raising the number of workers, with nothing else changed, never makes a wait or a predicted delivery longer.
14. Changing the number of workers changes nothing that was learned, no total, and no retest's timing. Changing it back changes no answer.
15. A mark *holds* whenever no level is known to save enough on its kind. The kind then counts as incompressible, its blocks are passed through with that reason, and it gets no trials. At other times the mark *gives way*, and the kind's verdict, choices and trials are those of an unmarked kind.
16. Putting a mark on or taking it off changes no prediction, no total, and nothing that's known of any kind or of the link. So marking an unmarked kind and taking the mark straight off again changes no answer.

## Other rules
### Reports
- A report with both an unknown level and a negative time is refused for its level.
- A block counts toward the totals when it's reported, and counts again if it's reported twice.
- Only its number says which block a report finishes. Its kind, size and level needn't match.
- Choices are numbered from 1. One that's built without a `number`, or has one that the chooser hasn't reached, counts as the latest so far, but finishes no block. Numbers stop at 2^63 - 1, which also stands for no number, so no report finishes a block that has it.
- A send of 0 bytes is a stall, and makes the link look slower. Until the link has sent something it's taken to be instant, and stalls only count from then on.

### Estimates
- Estimates come from running sums, in which a new report counts in full and fades the older ones. Choosing changes none, and a send only changes the link's.
- A send of 256 bytes or more fades the link's sums by an eighth, and a block with that much input does the same to the recent blocks' sums. A smaller one fades them by twice its share of their bytes or of their time, whichever is more, up to an eighth. A level's sums on a kind always fade in that second way. A report of 0 bytes fades nothing.
- A trial's report replaces what was known of its level on that kind, unless a later block at that level was reported first.
- Predicted times are in proportion to the block's size, and are rounded to a microsecond.
- A level that hasn't been measured on a kind is only chosen for a trial.
- A level that saves under `min_savings_percent`, or makes a kind larger, is predicted to leave it the same size. Saving nothing is never enough, even if that option is 0.
- The bottleneck is the side that recent blocks need for over a quarter more time than the other, with the processor's time divided by the present number of workers. It doesn't go by queue lengths, so one is named even when the source is too slow to keep either side busy.

### Queues and workers
- `Queues.processor` is counted back from the newest block, and `choose` forgets the blocks that it no longer covers. One that it only partly covers, even a finished one, is taken to have handed none of its output to the link yet.
- Until it's finished, a queued block keeps the time and the output that were predicted when it was chosen. A trial of a level that isn't measured is priced like recent blocks, and so are queued bytes that no choice accounts for. Before any block is reported, that's like passing through.
- Both waits divide all the compression time ahead by the present number of workers. The new block's own time isn't divided.
- The processor's wait is zero if fewer queued blocks need a worker than there are workers, and choices account for all the queued bytes. A block needs one unless it's finished or was chosen to be passed through.
- An empty block is passed through, and is never a trial. It's never queued either, so any output that's reported for it adds to no wait.

### Retests
README.md gives the schedule, and says what its count, gap, slowdown and size are.
- If several levels are due for a trial, the one with the least effort goes first.
- A trial counts once it's chosen, so one that's never reported is repeated on the usual schedule, and a report of one that was built by hand doesn't count.
- No report and no other kind changes a count. It stays between 0 and 2^63 - 1, so a wait of that many bytes or more never ends.
- The largest block since a level's last trial can have gone to any level, itself included, but isn't that trial's own block. A quarter of it isn't rounded. A use of the level on a block under that quarter leaves the count as it is.
- A slowdown compares the times to compress and send a byte with one worker, and is rounded to a whole number. It takes the level to shrink at least as well as those with less effort. It's 1 until both the level and the link are measured.
- The longer wait is for a level's 4th trial on a kind, its 8th and so on, counting its first. A retest whose slowdown is 1000 has none.

### Pauses
- A report is *sudden* if its block isn't empty, and it took more than ten times as long for each byte as was known of its level on that kind just before. One within a part in a trillion of ten times isn't, since speeds are rounded. A retest's report can be sudden too.
- A level is only known to take no time at all (rule 7) if every report in its sums took none. One tick of the clock counts until a trial replaces it, however far it has faded.
- A sudden report counts toward predictions, the bottleneck and the totals like any other. But until it's settled, its level's slowdown goes by the speed from before the first sudden report, if that's quicker than the present one. Other levels' slowdowns go by its present speed.
- It's settled by the report of a retest that was chosen after that block, which is never sudden itself. An earlier trial's late report doesn't settle it, and nor does a repeat of the sudden one.
- That retest settles it even if a later block at its level was reported first. It then replaces nothing, so the sudden report stays in the level's speed.

### Marks
- A mark can go on or come off between any two calls, and stays on while it gives way. Marking a kind again, or taking off a mark that isn't there, changes nothing.
- A marked kind's blocks count toward the queue, the totals, the bottleneck and its retests. A block that was chosen before the mark keeps its choice.
- While a mark holds, trials fall due by the usual schedule, a fourth trial's longer wait included. Each is then *owed* until it's made, once the mark is off or gives way.
- An owed trial has a slowdown of 1 and no longer wait, and its size leaves out every large block but the new one. So it comes with the next block that isn't empty or too large for rule 5. If such a large block goes to that level on its merits, it counts like any other use. Which uses put it off still goes by the largest block since the last trial.
