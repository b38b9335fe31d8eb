# Notes

## Open questions
There are none.

## Rules that must always hold
1. Every variety appears exactly once in each block.
2. Nothing is planted on unusable ground, and no plot is planted twice.
3. No tall variety grows next to a short one.
4. Following the next-plot answers takes me to every planted plot once, in either direction.
5. As a scorer, I'm never told a variety's name, or given a label that links its plots across blocks.
6. The layout I sowed is the layout I score: a restart never moves a variety.
7. No trial starts with one variety under two spellings, unless it has `sown` and I'm warned.
8. An acknowledged score stands until its next revision replaces it, through crashes, restarts, and datagrams that are repeated, late or simultaneous.
9. The results give each score beside the variety that was sown in its plot.
10. Following MISSED from `start` takes me to exactly the plots that lack a score, once each, in either direction.
11. A note is only ever shown with the plot that it was written for.
12. Adding, changing or removing a note never moves a variety, changes the fingerprint or loses a score.
13. After a clean stop, a log that's cut short or zeroed at its end gives either every acknowledged score or exit code 1.
14. A crash, a power cut, a failed write or a server that's still running never makes a sound folder count as damaged.

## Other rules
The owner has settled these readings of the brief:
- There's a second role, the manager, who is told the variety. Each role has its own key.
- Every block is complete, and ground that's left over isn't planted.
- "Away" means that a tall and a short variety share no side or corner. Medium varieties may grow beside either.
- A walking direction is forward or backward along one serpentine route.
- The growth stage comes from the trial's calendar, unless the request names one.
- With `blocks` left out, the search plants as many blocks as fit with the gaps that it settles on, even where asking for one more would work.
- Every block has the same number of gaps, even if that refuses a tight field that has a layout with uneven blocks. Spare plots that can't be shared out evenly aren't used.
- A seed of under 16 characters is refused, sown or not.
- A variety that's alone in its height is served with a warning, and gets no decoy gaps.
- A stage or a measurement whose name has part of a variety's name in it is served with a warning. README.md says what counts as a part.
- A trial is refused if a note names a variety, until the note is reworded, even if that's by chance. A variety that's only a number is exempt, or entries numbered 1 to 40 would rule out `3 June`.
- The server doesn't look for notes that link a variety's plots, such as `Same seed as B1-002`.
- A warning is one line on standard error, written before the server listens, and names its trial. It changes no reply, standard output or exit code.

A user may also notice these:
- Keeping tall from short makes varieties of one height cluster, often on one side of a tight field. The draw is even among varieties of the same height, but isn't an unrestricted randomization.
- The blinding hides a variety only among those of its height. A scorer can see the plants' heights, and can often work out which plots share a height from the gaps in the replies. So a variety that's alone in its height can be recognized.
- The order of the entries, and the trial's name, don't affect the layout.
- A seed's characters are counted as a reader sees them, so a letter and its accent are one.
- In a variety's name, the apostrophes `ʼ` and `ʻ` are punctuation, though Unicode calls them letters. An invisible character is never a break, even between digits.
- An i's dot doesn't count beside another accent either, so `İ` with a circumflex is `î`. A dot on any other letter counts, as in `ż`.
- Symbols never tell two varieties apart, so `Alder+` is `Alder`, and `+` is `-`.
- A refusal for a variety entered twice gives the first pair that `sown` wouldn't excuse, or else the first pair. With `sown`, each later spelling gets one warning, beside the first. A wrong `sown` is refused as any other is, without the fingerprint.
- Messages put a name in quotes unless it's a plain word, and write `"` as `\x22` and `\` as `\x5c`.
- A trial is refused if a stage or a measurement names a variety, ignoring case, accents and punctuation, so `vs-mueller` and `daysAfterMuller` both name `Müller`. Varieties that are only numbers are exempt, and a name of one letter counts only if `-` or `_` sets it apart.
- A note is held to the same rules as a stage's name: it's refused if it names any of its trial's varieties, wherever that grows, and warned of if it has part of one. In a note, any space, punctuation or symbol sets a name apart, so `Dug by a badger` names a variety `A`. In a script with no capitals, such as Chinese, a name counts wherever it appears.
- If a note, a stage or a measurement names several varieties, its refusal gives one of them.
- In a note, as in a variety's name, marks that change the direction of text count as control characters, and any Unicode space counts as a space.
- A note for row or column 0, or a negative one, is for a plot that isn't planted.
- A part's letters are counted as the variety's name has them, so `Bär` is too short for a warning, though `baer` has four. An invisible character neither splits a part nor counts in it.
- A numbered variety's digits are warned of inside a longer number too, and in any script. So `119-1045` and `١٩-١٠٤` both match `19-104`.
- Stages may be listed in any order, but no two may share a name or a start. The last one never ends, so close a season with a stage that has no measurements.
- The path doesn't turn in a row that has no usable ground.
- A request with several faults gets the first of `bad-request`, `denied`, `unknown-trial`, `not-recording`, `unknown-stage`, `not-planted` and `not-due`. So a wrong key, or a manager's SCORE, gets `denied` whether or not the trial exists.
- A revision is read as a number, as an id is, so `01` is 1. A value is compared as text, so `3.0` doesn't repeat `3`.
- A score that got `try-again`, or no reply, may turn out to stand after a restart. Sending it again settles that.
- MISSED gives `END` before the first stage, since nothing is due.
- A measurement that a stage lists twice has one score and one column, and is in `due` once, where it first appears. It still counts twice toward the stage's 32.
- Scores under another fingerprint stop a trial even if it has no `sown`. With the same fingerprint, `--results` prints them without `sown`.
- To `--results`, a folder that exists but has never been served has no scores.
- A folder that has lost a score is damaged for every trial, whichever the score was for.
- The results give a variety's name as it is, even if a spreadsheet would take it for a formula.
- Files and keys are read only at startup, and one bad trial stops the server from starting.
