# Reviews

## 2027-01-07, at 49629ea
One bug, which needs unlucky timing. No wrong decision was found.

### Bug: a decision that's under way overwrites the limits in a folder that has been made anew
That happens even if another arbiter holds the new folder.

**Input.** With README.md's rack:
1. Start arbiter A with `--live live --rebalance`, and press Ctrl-D, so that gpu7 is above storage.
2. Rename into `live/readings` a reading that's slow to parse: `storage 300`, `gpu7 700`, and 3,000,000 lines from `other0 0` up.
3. After 0.35 s, run `mv live old; mkdir live; printf 'storage 100\ngpu7 150\n' > live/limits`, and start arbiter B with the same options. Wait a few seconds.

**Right answer.** `live/limits` stays `storage 100`, `gpu7 150`. NOTES.md says that only one arbiter can use a folder at a time, that a move is never written to a folder that another holds (rule 12), and that a new folder's limits are taken up.

**What it did.** A replaced B's file with `gpu7 700`, `storage 250`, in A's order, and only then said "another arbiter is using that folder". B went on showing 100 and 150, with no warning that the collector had been sent 700 W more (against rule 10).

The large reading only widens the moment. With one arbiter, `--every 1ms` and the two-line reading alone, a folder holding those saved limits was swapped in within 2 ms of the reading. In 14 of 300 tries they were lost, the last time to `storage 300`, `gpu7 620`.

### For the owner to decide
Each was seen with README.md's rack. All but the last follow from what README.md or NOTES.md says.
- **Should a failed sensor on a server that isn't in the rack hold back releases?** From `storage 300`, `gpu7 300` and a busy rack, `gpu9 300` holds at 900 W. Once that line is `gpu9 N/A`, gpu7 is released to 540. The screen says "60 W spare" and warns of a skipped line, while the real feed is 240 W over its cap.
- **Should an empty `limits` stop the start?** One that's empty, or cut short at the end of a line, puts each device that has no line at its maximum, with no warning.
- **Should a sensor that fails now and then make a limit flap?** With `storage N/A` and `storage 100` in turn, a busy gpu7 goes between 620 and 700 at every reading.
- **Should a throttle skip the part of a limit that isn't being drawn?** With a cap of 500, storage drawing 300 and gpu7 wanting 250, the first five throttles save nothing. Smaller steps make that longer.
- **Should room be made when it can't lead to a release?** With `--rebalance`, from `gpu7 600`, `storage 300` in that order, a busy rack rests at `gpu7 680`, `storage 100`, with 120 W spare. Storage gave its last 50 W "for gpu7", which never gets the 20 W that it lacks.
- **Should a start that fails leave the saved order alone?** `--live live > out`, without `--rebalance`, exits with 1 for lack of a terminal, but has already put `limits` back in the rack file's order.

### Also tried, with no bug
- 1,680 live readings on 24 random racks, against a separate model of the rules. They had mixed steps, odd names, bad lines, other servers, moves by name, kills, restarts and new folders, with and without `--rebalance`. Every `limits` matched.
- In that model alone, 400,000 steady loads with readings 1 to 3 decisions late, and the margin that README.md advises. None flapped, with or without `--rebalance`.
- Readings with a byte order mark, CR LF, tabs, units, decimals, repeats, bad UTF-8 or no final newline. Steps such as `80.0`, `8e1` and `-0`. Extremes of `--every`.
- Links for the folder, the rack file and `readings`, even to `limits` or to itself. A link, pipe or folder in place of `limits` during a run. `limits` keeps its mode and group.
- Screens from 1×1 up, wrapped names, clicks, and a terminal that stops taking output. Numbers are cut short with "…" at 50 columns, or at 80 with a long name and a billion watts.
- 200,000 devices in a reversed saved order: a reading is decided on within 0.5 s. Keys are handled first, so 800 sent at once held up a decision on 10,000 devices for 8 s.
