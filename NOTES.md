# Notes

## Open questions
- Should the top line be laid out one way, with or without `--rebalance`? It would be simpler to always keep the title whole and cut the settings short, as `--rebalance` does. That would change screens of under about 64 columns without the option, where both are cut short today, so it hasn't been done.

## What must always hold
1. No device is ever throttled below its minimum, or allowed more than its maximum.
2. Over the cap, the lowest-priority device that still has power to give up is throttled. Nothing is throttled otherwise, except to make room with `--rebalance`.
3. One decision changes one device, by no more than that device's step, in whole watts.
4. Power is given back only when the headroom exceeds the release margin, and giving it back doesn't push a steady load over the cap, even with bad lines and servers that aren't in the rack. Whatever the other rules say, no limit rises and no room is made on a reading with a skipped line that isn't a rack device's.
5. On a steady reading or a steady load, no device flaps between two levels, even with devices left out, bad lines and servers that aren't in the rack. With `--rebalance` and a steady order, each device's own limit only falls or only rises.
6. A steady load ends up under the cap, unless the minimums don't allow it. With `--rebalance` and a steady order, where devices keep to their limits and power isn't held back, the limits come to rest with no device waiting while one below it has power to give up.
7. A decision depends only on the reading, the priorities, the options and the limits in force, and on no clock or history. Those limits are the ones that the collector was last sent, even if the disk fails.
8. Moving a device changes only its place in the order, so it keeps its limit and its step, and it's the selected device that moves.
9. A reading that's new at a look, with a final newline and a draw for at least one of the rack's devices, gets exactly one decision, whatever its size, its time and whatever else it holds, by the same rules as any other. No reading gets more, or disturbs the operator's selection or search.
10. An arbiter writes only to a folder that it holds, and whose saved limits it has taken up. That goes for a start, a decision and a move, whenever the folder is replaced.

## Other rules

### The rack file
- A rack has at least one device, and an unknown field is refused.
- A device's name is unique, printable, and has no byte order mark, nor a space at either end.
- A device's step may be larger than its range. One that's 0 or above the margin is refused with the device's name, and `null` is refused as a bad number. The rack's step is held to the margin even if no device uses it.

### Decisions
- A step comes off a device's limit, and not its draw. So a half-busy device gives up nothing until its limit has come down to its draw, and the rack stays over the cap for those decisions.
- A device that draws no more than its minimum has nothing to give up, so it's passed over. One that's left out of a reading can still give up power.
- If the rack is over its cap and no device has anything to give up, the minimums win, and the screen says so in red.
- With `--rebalance`, room is made even if it won't be enough for a release.
- A line that's bad only now and then isn't a steady load, and can make a limit flap. With storage at 100 W of its 300, `storage N/A` throttles gpu7, the next `storage 100` releases it, and so on.

### Readings
- A `readings` file that's there at the start is of unknown age, and isn't used. Nor is an empty one.
- A reading is new if it's another file than the last one used, or if that file's size or time has changed, as by `touch`. A `chmod` or a hard link doesn't make it new, nor does a rewrite in place that keeps both the size and the time.
- To tell files apart, the last one used is kept open, as is the one that's there at the start. If that one can't be opened, a later file with its very size and time may be taken for it, until there has been a decision.
- All that comes before a line's last space is the name, however odd. So `gpu7 690 5` is 5 W for a server that isn't in the rack.
- Tabs and a CR around a skipped line don't count, any more than spaces. But only a space can follow a device's name, so `storage`, a tab and `280` holds power back.

### The folder and its limits
- Devices start at their maximums, unless `limits` has a line for them, and an empty `limits` is like a missing one. A saved limit outside a device's range moves to the nearer end, and none is rounded to a step.
- A `limits` that's a link or anything else but a plain file, is malformed, or names a device twice or one that isn't in the rack, stops the program from starting.
- `limits` keeps its permissions. A link that's put in its place during a run is replaced at the next decision, by a file with a new file's permissions. Until then a move can't be saved.
- A start writes `limits` before it takes over the terminal, so it does so even if it then fails for lack of one.
- A decision that can't be written to `limits` isn't shown as made. It's tried again, with a warning. One that's written but can't be synced counts, with a warning that a power cut may undo it.
- Only one arbiter can use a folder at a time. If the folder is made anew, the arbiter starts over in it at its next look, with the limits that it finds there, or else its own, and leaves its order alone. As at a start, it doesn't use a reading that's already there. If another arbiter got there first, it waits with a warning. A decision that was already under way is written to the old folder, and counts.

### The saved order
- The order of the lines in `limits` is the saved order, whichever run wrote them.
- A move is written, with the same watts, before the screen shows it. So each move waits for the disk.
- If that write or its sync fails, the move stands. It's also tried again at the next move, and as the program ends by Ctrl-C or a signal such as SIGTERM. Its warning is apart from the others, and goes once it's written. If the last try fails, the program says so on standard error, and its exit code is the same.
- If the terminal has stopped taking output, a signal takes up to 12 s to end the program, and there's no such last try.

### The screen
- A name is shown in full, and wraps if it has to. Typing a whole name always selects that device.
- A search of only spaces matches nothing. A search is cut off 100 bytes past the length of the longest name.
- After a search that matches nothing, the priority keys do nothing until it's corrected or cleared. The selection stays at the last match. A move or a new selection ends a search.
- A device's own step brings the "Step" column even if it equals the rack's. The top line always gives the rack's step.
- While power is held back, the status says "holding", and not that a device "waits". "Holding power back" is shown with any decision on such a reading, even a throttle. It's above the warning of the first skipped line, which may be an earlier one.
- Each part of a warning gets two rows at most. Names that aren't in the rack are listed once each, shortest first, with control characters shown as �.
- After a reading that's refused whole, the limits hold, with a warning, as they do after 10 s with no new reading. The 10 s are checked at each look for a reading, so with a long `--every` that warning comes later.
- A warning about the files stays until the next reading is used, or another warning replaces it. A failed sync adds to a reading's warning instead.
- The exit code is 0 after Ctrl-Q, 130 after Ctrl-C, 2 for a wrong command line and 1 if it can't start.
