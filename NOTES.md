# Notes

## Open questions
SPEC.md is a short brief. These are the readings chosen, for the owner to confirm.

- **Should a variety that's alone in its height be refused?** It isn't, though the brief's two wishes conflict there. If one tall variety grows among short ones, its plots are the ones with only gaps around them, so a scorer can link them from the replies alone, before anything has come up. Hiding that would take decoy gaps, which would move sown trials. A tight field can do it with no gaps: with one variety of each height in three columns, the medium one is always `B1-002`, `B2-005`, `B3-008` and so on.
- **Should the search try harder for another block when `blocks` is left out?** It adds gaps several at a time, and can step past the number that would have kept the last block. With 8 tall and 13 short varieties in 13 rows of 8, it may plant three blocks where `"blocks": 4` gets four. Changing that would silently move any such trial that was sown without `sown`.
- **May blocks have different numbers of gaps?** They don't, so a tight field can be refused though it has a layout with uneven blocks. Trying those only after a refusal would move no sown trial.
- **Does part of a name, or a number, give a variety away?** Neither is refused, since both are often ordinary words or stages. So scorers can be sent `vs-zyatt` in a trial of `KWS Zyatt`, or `vs-4711` in one of `4711`. Nor is a name spotted inside a longer word, as in `vsalder`, or if it's written in another alphabet, or entered only in another trial.
- **Are names that differ only in spacing, punctuation or invisible characters one variety?** They count as two, so listing both `King's` and `King’s` plants that variety twice in each block. Refusing them would also refuse a trial that's already sown that way.
- **Who may see a variety?** The brief names only the scorer's role. Someone has to sow the field, so there's a second role, the manager, who is told the variety. A role that anyone could claim would end the blinding, so each role has a key.
- **Should leftover ground hold an incomplete block?** It doesn't. Every block is complete, and ground that's left over isn't planted.
- **How far is "away"?** A tall and a short variety never share a side or a corner. Medium varieties may grow beside either.
- **What's a walking direction?** Forward or backward along one serpentine route, and not a compass point.
- **Who knows the growth stage?** The brief's request has no stage, so it comes from the trial's calendar. Crops run early and late, so a request may name another stage.
- **Was any trial sown with a seed of under 16 characters?** One with accents, such as `éééééééé`, used to be accepted because its bytes were counted. It's now refused even if `sown` is set, and a longer seed would move the varieties, so such a trial would need an exemption.

## Rules that must always hold
1. Every variety appears exactly once in each block.
2. Nothing is planted on unusable ground, and no plot is planted twice.
3. No tall variety grows next to a short one.
4. Following the next-plot answers takes me to every planted plot once, in either direction.
5. As a scorer, I'm never told a variety's name, or given a label that links its plots across blocks.
6. The layout I sowed is the layout I score: a restart never moves a variety.

## Other rules
- Keeping tall from short makes varieties of one height cluster, often on one side of a tight field. The draw is even among varieties of the same height, but isn't an unrestricted randomization.
- The blinding hides a variety only among those of its height. A scorer can see the plants' heights, and can often work out which plots share a height from the gaps in the replies. So a variety that's alone in its height can be recognized.
- Every block has the same number of gaps. Spare plots that can't be shared out evenly aren't used.
- The order of the entries, and the trial's name, don't affect the layout.
- A seed's characters are counted as a reader sees them, so a letter and its accent are one.
- Variety names that differ only in case count as the same variety.
- A trial is refused if a stage or a measurement names a variety, ignoring case, accents and punctuation, so `vs-mueller` and `daysAfterMuller` both name `Müller`. Varieties that are only numbers are exempt, and a name of one letter counts only if `-` or `_` sets it apart.
- Stages may be listed in any order, but no two may share a name or a start. The last one never ends, so close a season with a stage that has no measurements.
- The path doesn't turn in a row that has no usable ground.
- A request with several faults gets the first of `bad-request`, `denied`, `unknown-trial`, `unknown-stage` and `not-planted`. So a wrong key gets `denied` whether or not the trial exists.
- Files and keys are read only at startup, and one bad trial stops the server from starting.
