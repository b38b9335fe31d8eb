# Reviews

## 2027-01-08, of eca0e2b
Two bugs, both seen on the built program.

### 1. `--results` prints wrong scores, with no warning, from a log that's cut short
**Input.** Serve the wheat example, with `sown` set and `--scores d`. Each of these gets `SAVED`:

    SCORE 1 wheat 1,1 scorer KEY heading rust 1 9
    SCORE 2 wheat 1,1 scorer KEY heading rust 2 3
    SCORE 3 wheat 1,2 scorer KEY heading rust 1 5

Stop the server with SIGTERM. Run `truncate -s 150 d/scores.0`, which is what an unfinished copy of a backup leaves, and then `--results --scores d`.

**Right answer.** Exit code 1, which README.md gives for a damaged folder, and which a changed byte in an earlier score does get. At the least it should warn, as the server does of the same folder. Rule 8 says that an acknowledged score stands until its next revision replaces it.

**What it did.** It exited with 0 and wrote nothing on standard error. Plot 1,1 has rust 9, the value that was corrected, and 1,2 has none:

    B1-001,1,1,1,Cedar,,,9
    B1-002,1,1,2,Fir,,,

A log of 200 scores, cut to 8,192 bytes, gave 90 of them, just as silently.

The server starts on the 150 bytes too, and says only that it's removing 46 bytes. If the cut falls between two scores (`truncate -s 104`), it says nothing either.

### 2. A variety such as `19-104` is named to scorers, with no refusal and no warning
**Input.** In the wheat example, rename `Cedar` to `19-104`, as breeders number their lines, and add:

    "notes": [{"row": 1, "column": 1, "text": "Resown with spare 19-104 seed"}]

**Right answer.** A refusal, or at least a warning. SPEC.md says that a scorer's reply never reveals a variety's name. Numbered varieties are exempt from the refusal, but README.md says that only a number of under four digits goes unspotted in a note: "A longer number is warned of." The same note is warned of for a variety `19104`, and refused for `KW 19-104`.

**What it did.** The server started with nothing on standard error. A scorer's `NEXT 1 wheat start forward scorer KEY` got the whole name of the variety in that very plot:

    PLOT 1 plot=1,1 label=B1-001 stage= due= note="Resown with spare 19-104 seed"

The varieties `12-345`, `19-104-2`, `21/17` and `1.234` get through too, and so does a measurement `vs-19-104`.

### For the owner to decide
These look deliberate, or are gaps that README.md or NOTES.md names. Each was tried, and could hurt.
- **A wrong folder or a renamed trial gives empty results.** `--results` exits with 0 and no warning for the folder above the real one, or once `wheat` is renamed `wheat27`, though the folder has scores under that same fingerprint.
- **Some notes unblind a plot with no warning:** `Same seed as B1-002`, `Resown with Red` beside `Red Fife`, `Elm No. 7` beside `Elm 7`, and a variety that's entered only in another trial on the server.
- **Innocent notes stop the server,** and every trial on it. Besides `Shaded by the fir`, words are run together: `Plants in a puddle` names a variety `Ina`, and `a 2 m gap` names `A2`. `See B1-002` names `B1`.
- **A variety that's alone in its height shows before the crop is up.** With one tall and five short in 4 rows of 10, the gaps surround the tall plots. The server does warn.
- **Leaving out `blocks` can cost a block, with no warning.** README.md's field of 13 rows of 8 got three blocks with all six seeds that I tried, and four when they were asked for.
- **A variety named `=1+1` goes into the CSV as it is,** so a spreadsheet may run it.

### What else was tried, and held
- 500 random fields, against a separate check of the blocks, the path and the spacing. Only fields with at most 12% to spare were refused as crowded. The slowest of 13 larger ones, of up to 20,000 plots, took 37 s.
- About 100 pairs of a name and a note, in many scripts, and 4,000 random names. None caused a panic, and no name with a letter in it got through when copied into a note as a word.
- Empty and overlong datagrams, and the edges of ids, plots, revisions and values. Trial files that were cut short, doubled or misspelled.
- Eight scorers racing for each of 39 revisions, restarts after SIGKILL, a second server on the folder or on a link to it, and writes that fail and then work again.
- The folder removed, moved or overwritten while in use, and each log file removed, emptied or replaced by a link.
