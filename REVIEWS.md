# Reviews
The four numbered bugs below have since been fixed.

## 2027-01-08, of eca0e2b
Two bugs, both seen on the built program.

### 1. `--results` prints wrong scores, with no warning, from a log that's cut short
**Input.** Serve the wheat example, with `sown` set and `--scores d`. Each of these gets `SAVED`:

    SCORE 1 wheat 1,1 scorer KEY heading rust 1 9
    SCORE 2 wheat 1,1 scorer KEY heading rust 2 3
    SCORE 3 wheat 1,2 scorer KEY heading rust 1 5

Stop the server with SIGTERM. Run `truncate -s 150 d/scores.0`, which is what an unfinished copy of a backup leaves, and then `--results --scores d`.

**Right answer.** Exit code 1, which README.md gives for a damaged folder, and which a changed byte in an earlier score does get. At the least it should warn, as the server does of the same folder. Rule 8 says that an acknowledged score stands until its next revision replaces it.

**What it did.** It exited with 0 and wrote nothing on standard error. Plot 1,1 has rust 9, the value that was corrected, and 1,2 has none:

    B1-001,1,1,1,Cedar,,,9
    B1-002,1,1,2,Fir,,,

A log of 200 scores, cut to 8,192 bytes, gave 90 of them, just as silently.

The server starts on the 150 bytes too, and says only that it's removing 46 bytes. If the cut falls between two scores (`truncate -s 104`), it says nothing either.

### 2. A variety such as `19-104` is named to scorers, with no refusal and no warning
**Input.** In the wheat example, rename `Cedar` to `19-104`, as breeders number their lines, and add:

    "notes": [{"row": 1, "column": 1, "text": "Resown with spare 19-104 seed"}]

**Right answer.** A refusal, or at least a warning. SPEC.md says that a scorer's reply never reveals a variety's name. Numbered varieties are exempt from the refusal, but README.md says that only a number of under four digits goes unspotted in a note: "A longer number is warned of." The same note is warned of for a variety `19104`, and refused for `KW 19-104`.

**What it did.** The server started with nothing on standard error. A scorer's `NEXT 1 wheat start forward scorer KEY` got the whole name of the variety in that very plot:

    PLOT 1 plot=1,1 label=B1-001 stage= due= note="Resown with spare 19-104 seed"

The varieties `12-345`, `19-104-2`, `21/17` and `1.234` get through too, and so does a measurement `vs-19-104`.

### For the owner to decide
These look deliberate, or are gaps that README.md or NOTES.md names. Each was tried, and could hurt.
- **A wrong folder or a renamed trial gives empty results.** `--results` exits with 0 and no warning for the folder above the real one, or once `wheat` is renamed `wheat27`, though the folder has scores under that same fingerprint.
- **Some notes unblind a plot with no warning:** `Same seed as B1-002`, `Resown with Red` beside `Red Fife`, `Elm No. 7` beside `Elm 7`, and a variety that's entered only in another trial on the server.
- **Innocent notes stop the server,** and every trial on it. Besides `Shaded by the fir`, words are run together: `Plants in a puddle` names a variety `Ina`, and `a 2 m gap` names `A2`. `See B1-002` names `B1`.
- **A variety that's alone in its height shows before the crop is up.** With one tall and five short in 4 rows of 10, the gaps surround the tall plots. The server does warn.
- **Leaving out `blocks` can cost a block, with no warning.** README.md's field of 13 rows of 8 got three blocks with all six seeds that I tried, and four when they were asked for.
- **A variety named `=1+1` goes into the CSV as it is,** so a spreadsheet may run it.

### What else was tried, and held
- 500 random fields, against a separate check of the blocks, the path and the spacing. Only fields with at most 12% to spare were refused as crowded. The slowest of 13 larger ones, of up to 20,000 plots, took 37 s.
- About 100 pairs of a name and a note, in many scripts, and 4,000 random names. None caused a panic, and no name with a letter in it got through when copied into a note as a word.
- Empty and overlong datagrams, and the edges of ids, plots, revisions and values. Trial files that were cut short, doubled or misspelled.
- Eight scorers racing for each of 39 revisions, restarts after SIGKILL, a second server on the folder or on a link to it, and writes that fail and then work again.
- The folder removed, moved or overwritten while in use, and each log file removed, emptied or replaced by a link.

## 2027-01-08, a second review, of b5fa741
The code is the same, so the two bugs above still stand. Here are two more, both seen on the built program. Neither loses a score.

### 1. A Turkish variety that's entered again in capitals is sown twice in every block
**Input.** In the wheat example, rename `Cedar` to `Kızıltan 91`, and `Damson` to `KIZILTAN 91`, which is the same name in capitals. Start the server.

**Right answer.** Exit code 2, as for `Cedar` and `CEDAR`. README.md says that two names are one variety if they're alike once case is ignored, and rule 7 says that no such trial starts unwarned. The program does take the two for one name elsewhere: beside a variety `Kızıltan`, it refuses the note `Resown with KIZILTAN`.

**What it did.** It started, with the fingerprint 75dac307ecd6b16f and nothing on standard error. It's just as silent with that as `sown`. The sowing plan has both in each block:

    B1-002,1,1,2,Kızıltan 91,,,
    B1-004,1,1,5,KIZILTAN 91,,,

`Selimiye` and `SELİMİYE` get through too.

### 2. The refusal for a plainly repeated variety doesn't say which it is
**Input.** In the wheat example, rename `Damson` to `Cedar`, or to `CEDAR`. Start the server, or run `--results`.

**Right answer.** Exit code 2, with the two names. NOTES.md says: "A refusal for a variety entered twice gives the first such pair." `Ce-dar` does get that.

**What it did.** It exited with 2, but named neither. The entries are on lines 8 and 9, and line 12 is the `]` that ends the list, so a long list has to be searched by hand:

    error: "wheat2.json":12: names a variety twice

### More on the first review's bug 1
A log of the right length can lose scores as silently as one that's cut short. In a new folder `d`, save revisions 1 to 300 of `heading rust` for 1,1, each with its revision as its value. Stop the server, and zero the last page that has scores:

    dd if=/dev/zero of=d/scores.0 bs=4096 seek=6 count=1 conv=notrunc

`--results` then gives 261 for 300, with exit code 0 and no warning. The server starts, and says only that it's removing 62 bytes, though 39 scores are gone. Zeroing any earlier page gets exit code 1 from `--results`.

### For the owner to decide
These look deliberate, or are gaps that README.md or NOTES.md names. Each was tried, and could hurt.
- **Last season's scores pass for this season's** if the file is reused on the same folder with only its dates changed. The fingerprint is the same, so nothing is said. MISSED passes over the plots that were scored last year, and the results give last year's values.
- **Two sites can be sown with one seed before anything objects.** `--results` sees one trial, so a copied file gives the same sowing plan with no warning. The server says so only when it's given both, perhaps after sowing.
- **The sowing plan comes with no fingerprint, and no word that `sown` isn't set.** Changing `Birch Gold` to `Birch gold` after printing it changed 21 of its 24 plots' lines. A `sown` that's set after such an edit pins a layout that isn't in the ground.
- **A field with one row for each block is often refused, though it has a layout.** With 20 tall, 1 medium and 20 short in 6 rows of 41, 7 seeds of 10 were refused as crowded. With 40, 1 and 40 in 4 rows of 81, all 10 were.
- **With few medium varieties, heights run in stripes across the blocks.** With 18 tall, 4 medium and 18 short in 4 rows of 40, all three seeds that I tried gave each block nearly the same heights in the same columns. A soil trend along the rows would then favor one height in every block.

### What else was tried, and held
- 649 runs of `--results` beside 195,000 scores and 60 restarts, by SIGKILL, SIGTERM and SIGINT. Each had the latest score that was acknowledged before it began.
- A sync that takes 35 s, syncs that fail and then work, and a failed write that can't be taken back. A bit flipped in each byte of a log of three scores.
- The log touched, copied and hard-linked while in use, other files in its folder, and odd paths for the folder. A trial read through a pipe or a link, and results sent to a full disk.
- A stage that begins while the server runs, odd dates and offsets, a byte-order mark, and huge numbers for `blocks` and for a note's plot.
- 300,000 datagrams from strangers, two requests in one datagram, each role with the other's key, and a second server on the port.
- 3,000 seeds, in which the order of two tall varieties in one block showed no link to their order in another.
- Thirteen fields of 20,000 plots, of which the slowest took 44 s, and 20,000 notes of 100 bytes, which took up to 7 s. A server with 2,000 small trials starts, at about 0.1 s for each.
