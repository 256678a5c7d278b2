# Notes

## Open questions
- **What if a kind shrinks by a hair?** SPEC.md wants both the earliest predicted delivery and incompressible kinds passed through, but on a slow link even a saving of 0.1% arrives sooner. So that both rules hold, a saving under `min_savings_percent` (2 by default) is predicted as no saving. Set it to 0 to chase every byte.
- **Is there one processor, and do blocks stay in order?** SPEC.md says "the processor" and "the link", so predictions assume one of each, and that a block which is passed through still waits its turn. With a pool of compressors, the processor's wait is overestimated.

## Rules that must always hold
1. Outside trials, no other level is predicted to deliver my block sooner than the chosen one.
2. If two levels would deliver it at the same time, I get the one with less effort. Passing through is the least.
3. A kind that was found incompressible is passed through, apart from scheduled retests.
4. Trials neither stop for good nor crowd out my real work.
5. The bytes reported as saved are exactly my input bytes minus my output bytes, even if that's negative.
6. A report that's refused changes nothing.
