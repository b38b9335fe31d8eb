# Notes

## Open questions
There are none.

## Rules that must always hold
1. Every variety appears exactly once in each block.
2. Nothing is planted on unusable ground, and no plot is planted twice.
3. No tall variety shares a side or a corner with a short one.
4. Following the next-plot answers takes me to every planted plot once, in either direction.
5. As a scorer, I'm never told a variety's name, or given a label that links its plots across blocks.
6. The layout I sowed is the layout I score: a restart never moves a variety.
7. No trial starts with one variety under two spellings, unless it has `sown` and I'm warned.
8. An acknowledged score stands until its next revision replaces it, through crashes, restarts, and datagrams that are repeated, late or simultaneous.
9. The results give each score beside the variety that was sown in its plot.
10. Following MISSED from `start` takes me to exactly the plots that lack a score, once each, in either direction.
11. A note is only ever shown with the plot that it was written for.
12. Adding, changing or removing a note never moves a variety, changes the fingerprint or loses a score.
13. After a clean stop, a log that's cut short or zeroed at its end gives either every acknowledged score or exit code 1.
14. A crash, a power cut, a failed write or a server that's still running never makes a sound folder count as damaged.

## Other rules
These are the ones that neither SPEC.md nor README.md gives.

**Layouts**
- The order of the entries, and the trial's name, don't affect the layout.
- Keeping tall from short makes varieties of one height cluster, often on one side of a tight field. The draw is even among varieties of the same height, but isn't an unrestricted randomization.
- The path doesn't turn in a row that has no usable ground.

**A trial's file**
- Files and keys are read only at startup, and one bad trial stops the server from starting.
- A seed's characters are counted as a reader sees them, so a letter and its accent are one. `sown` doesn't excuse a short seed.
- Stages may be listed in any order, but no two may share a name or a start. The last one never ends.
- A measurement that a stage lists twice has one score, one column and one place in `due`, where it first appears. It still counts twice toward the stage's 32.
- In a note or a variety's name, marks that change the direction of text count as control characters, and any Unicode space counts as a space.

**Varieties' names**
- The apostrophes `ʼ` and `ʻ` are punctuation, though Unicode calls them letters. An invisible character is never a break, even between digits, and never counts as a letter.
- In telling whether two names are one variety, an i's dot doesn't count beside another accent either, so `İ` with a circumflex is `î`. A dot on any other letter counts, as in `ż`.
- A text names a variety only where the name is set apart, by a space, punctuation, a symbol, a capital or a digit, as in `daysAfterMuller`. A capital or a digit isn't enough for a name of one letter, so `vs-V` and `Dug by a badger` name `V` and `A`, but `V6` names neither. In a script with no capitals, such as Chinese, a name counts wherever it appears.
- A part's letters are counted as the variety's name has them, so `Bär` is too short for a warning, though `baer` has four.
- A numbered variety's digits are warned of inside a longer number too, and in any script. So `119-1045` and `١٩-١٠٤` both match `19-104`.

**Refusals and warnings**
- A trial's file that can be read is refused for the first of these: an earlier trial's name, an earlier trial's seed, a pair of entries that `sown` wouldn't excuse, a stage or a measurement that names a variety, a note that does, no layout or not the one that was sown, a pair that `sown` would excuse, and a note on the wrong plot. Row or column 0, or a negative one, is a plot that isn't planted.
- A refusal gives the first such pair of entries, or one of the varieties that a text names. A wrong `sown` is refused without the right fingerprint.
- A trial is warned of each earlier one with its seed, even if it's then refused. Its other warnings come only once it's accepted: each later spelling of a variety beside the first, then stages and measurements, then notes, and then varieties that are alone in their height.
- Messages put a name in quotes unless it's a plain word, and write `"` as `\x22` and `\` as `\x5c`.

**Requests and scores**
- A request with several faults gets the first of `bad-request`, `denied`, `unknown-trial`, `not-recording`, `unknown-stage`, `not-planted` and `not-due`. So a wrong key, or a manager's SCORE, gets `denied` whether or not the trial exists.
- A revision is read as a number, as an id is, so `01` is 1. A value is compared as text, so `3.0` doesn't repeat `3`.
- A score that got `try-again`, or no reply, may turn out to stand after a restart. Sending it again settles that.
- MISSED gives `END` before the first stage, since nothing is due.
- Scores under another fingerprint stop a trial even if it has no `sown`. With the same fingerprint, `--results` prints them without `sown`.
- A folder that has lost a score is damaged for every trial, whichever the score was for.
- The results give a variety's name as it is, even if a spreadsheet would take it for a formula.
