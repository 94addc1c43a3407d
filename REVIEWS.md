# Reviews

## 2027-01-07, at 49629ea
One bug, which needs unlucky timing. No wrong decision was found.

### Bug: a decision that's under way overwrites the limits in a folder that has been made anew
That happens even if another arbiter holds the new folder.

**Input.** With README.md's rack:
1. Start arbiter A with `--live live --rebalance`, and press Ctrl-D, so that gpu7 is above storage.
2. Rename into `live/readings` a reading that's slow to parse: `storage 300`, `gpu7 700`, and 3,000,000 lines from `other0 0` up.
3. After 0.35 s, run `mv live old; mkdir live; printf 'storage 100\ngpu7 150\n' > live/limits`, and start arbiter B with the same options. Wait a few seconds.

**Right answer.** `live/limits` stays `storage 100`, `gpu7 150`. NOTES.md says that only one arbiter can use a folder at a time, that a move is never written to a folder that another holds (rule 12), and that a new folder's limits are taken up.

**What it did.** A replaced B's file with `gpu7 700`, `storage 250`, in A's order, and only then said "another arbiter is using that folder". B went on showing 100 and 150, with no warning that the collector had been sent 700 W more (against rule 10).

The large reading only widens the moment. With one arbiter, `--every 1ms` and the two-line reading alone, a folder holding those saved limits was swapped in within 2 ms of the reading. In 14 of 300 tries they were lost, the last time to `storage 300`, `gpu7 620`.

### For the owner to decide
Each was seen with README.md's rack. All but the last follow from what README.md or NOTES.md says.
- **Should a failed sensor on a server that isn't in the rack hold back releases?** From `storage 300`, `gpu7 300` and a busy rack, `gpu9 300` holds at 900 W. Once that line is `gpu9 N/A`, gpu7 is released to 540. The screen says "60 W spare" and warns of a skipped line, while the real feed is 240 W over its cap.
- **Should an empty `limits` stop the start?** One that's empty, or cut short at the end of a line, puts each device that has no line at its maximum, with no warning.
- **Should a sensor that fails now and then make a limit flap?** With `storage N/A` and `storage 100` in turn, a busy gpu7 goes between 620 and 700 at every reading.
- **Should a throttle skip the part of a limit that isn't being drawn?** With a cap of 500, storage drawing 300 and gpu7 wanting 250, the first five throttles save nothing. Smaller steps make that longer.
- **Should room be made when it can't lead to a release?** With `--rebalance`, from `gpu7 600`, `storage 300` in that order, a busy rack rests at `gpu7 680`, `storage 100`, with 120 W spare. Storage gave its last 50 W "for gpu7", which never gets the 20 W that it lacks.
- **Should a start that fails leave the saved order alone?** `--live live > out`, without `--rebalance`, exits with 1 for lack of a terminal, but has already put `limits` back in the rack file's order.

### Also tried, with no bug
- 1,680 live readings on 24 random racks, against a separate model of the rules. They had mixed steps, odd names, bad lines, other servers, moves by name, kills, restarts and new folders, with and without `--rebalance`. Every `limits` matched.
- In that model alone, 400,000 steady loads with readings 1 to 3 decisions late, and the margin that README.md advises. None flapped, with or without `--rebalance`.
- Readings with a byte order mark, CR LF, tabs, units, decimals, repeats, bad UTF-8 or no final newline. Steps such as `80.0`, `8e1` and `-0`. Extremes of `--every`.
- Links for the folder, the rack file and `readings`, even to `limits` or to itself. A link, pipe or folder in place of `limits` during a run. `limits` keeps its mode and group.
- Screens from 1×1 up, wrapped names, clicks, and a terminal that stops taking output. Numbers are cut short with "…" at 50 columns, or at 80 with a long name and a billion watts.
- 200,000 devices in a reversed saved order: a reading is decided on within 0.5 s. Keys are handled first, so 800 sent at once held up a decision on 10,000 devices for 8 s.

## 2027-01-07, second review, at 980d45b
Two small bugs, each of which needs an unusual setup. No wrong decision was found. The code hasn't changed since the review above, so its bug and questions still stand.

### Bug: a new reading gets no decision if it has the size and time of an earlier one
That takes a collector that keeps or rounds a file's time, as `cp -p` does, and that sends two readings between looks.

**Input.** On ext4, start README.md's rack with `--live live`, and run:

    s=$(date +%s)
    put() { printf "storage $1\ngpu7 $2\n" > live/next; touch -d @$s live/next; mv live/next live/readings; }
    put 100 200; sleep 0.3; put 200 500; put 300 700

**Right answer.** The last reading is 100 W over the cap, so gpu7 goes to 620. README.md says that each new `readings` file gets one decision, as does rule 9.

**What it did.** Two seconds later gpu7 was still at 700, and the screen said "300 of 900 W  600 W spare", with no warning. That was so in 10 of 10 tries.

With `cp -p busy live/next && mv live/next live/readings` every 125 ms, and gpu7's step at 1, 160 readings over the cap got 2 decisions in 20 s. With plain `cp` they got 80, one for each look.

### Bug: SIGTERM loses a move if the terminal has stopped taking output
A stalled SSH connection would do that. It also takes a long `--every`, since at 250 ms a look had saved the move first.

**Input.** Start README.md's rack on a pseudo-terminal with `--live live --rebalance --every 5s`. Press Ctrl-D, and see "reordered". Stop reading the terminal, and fill it by sending Ctrl-L 100 times. Send SIGTERM before the first look.

**Right answer.** `limits` has `gpu7 700`, and then `storage 300`. NOTES.md says that a move is written as the program ends, for "a signal such as SIGTERM too", or else the program says that it wasn't.

**What it did.** It ended by the signal 12 s later, with `limits` in the old order and no message. `--every 30s` did the same. While it lingers like that, it makes no decisions and keeps a new arbiter out.

### For the owner to decide
Each was seen, with README.md's rack unless it says otherwise. All but the first follow from what README.md or NOTES.md says.
- **Should a live arbiter outlast its terminal?** Closing the terminal ends it, even with SIGHUP ignored as by `nohup`, and nothing then protects the rack. Ctrl-Z is blocked for that very reason, but README.md doesn't advise tmux or the like.
- **Should room that's made for one device go to another that's left out?** Take gpu1 to gpu3, each 100 to 500 W, with a cap of 1000, a step of 50, a margin of 100 and `--rebalance`. Start at 200, 300 and 500, with gpu1 switched off and left out, and the others busy. gpu3 falls to 100 "making room for gpu2", but gpu1 rises to 500 and gpu2 stays at 300. The real feed rests at 400 W. If gpu1 reports 0 instead, gpu2 gets 500 and gpu3 keeps 400.
- **Should a stuck reading give a warning?** New files that keep saying `storage 300`, `gpu7 601` take both to their minimums in 11 decisions, for 1 W over the cap. From the minimums, ones stuck at `storage 100`, `gpu7 150` release everything, which allows 1000 W. README.md's "a late or stuck reading doesn't drain the rack" is true only of making room.
- **Should a small overshoot switch off `--rebalance` without a word?** In the example lab, with gpu8 on top at 150 W, gpu4 at 400 and those below at their minimums, a busy gpu8 gets its 450 W. If every device reports 12 W over its limit, as a meter at the socket might, it stays at 150, and the status says "holding".
- **Should README.md's own rack put up with a reading that's one decision late?** Under a steady busy load, gpu7 keeps going round 460, 540 and 620, and the rack is over its cap at two readings in six.
- **Should a date or a comment count as watts?** A first line from `date`, such as `Thu Jan  7 15:09:13 UTC 2027`, counts as 2027 W and takes a 600 W rack down to its minimums. `# sample 4711` counts as 4711 W, and `gpu9 200` twice as 400 W. There's a warning each time.
- **Should Enter unlock the priority keys after a failed search?** In the example lab, `gpu9`, Enter and Ctrl-U raise gpu1, which was the best match for `gpu`.

### Also tried, with no bug
- 360 whole names, typed or pasted on a real terminal and then moved, in racks of up to 300 devices. They had accents, emoji, odd spaces and punctuation, and up to 260 characters. The right device always moved. Names that differ only by a zero-width space, or in how an accent is encoded, are accepted and look alike.
- 6,000 random keys, clicks, turns of the wheel, pastes, resizes and bad readings, on 50 odd racks. Nothing panicked, and no device was lost.
- A move just before SIGHUP, SIGINT, SIGQUIT, SIGTERM or a closed terminal, even in the middle of drawing, was saved. A signal during a slow sync didn't undo a throttle. Ctrl-Z and `fg` work on a simulated load.
- A terminal that takes no output for two minutes: all 400 readings got a decision. At 960 bytes a second, 99 of 100 did.
- The folder as `.`, with `..` or a final slash, with a name that isn't UTF-8, behind a link that's pointed elsewhere, and with its parent made anew. `chmod` or a hard link doesn't get a reading a second decision, though `touch` does.
- A rack file from a pipe, with a byte order mark, cut short, doubled or nested a million deep.
- 34,000 readings in three minutes, with moves and new folders: memory stayed near 6 MB. With 200,000 devices, nearly all left out or in a reading that's refused, a key shows within 0.1 s.
