# Notes

## Open questions
- **How do devices report, and how are they throttled?** SPEC.md names no protocol. So the program reads draws from one file and writes limits to another, and a site connects those to its own hardware. Without the files, it simulates the load.
- **Is a step taken from a device's limit, or from its draw?** From its limit, so that no limit ever moves by more than a step. The price is that a half-busy device gives up nothing until its limit has come down to its draw, and the rack stays over the cap for those decisions.
- **Should a change of priority move power at once?** It doesn't, since SPEC.md throttles only over the cap and releases only past the margin. Between the two, a promoted device stays throttled until there's headroom, and then it's the first to get power back.
- **May a decision depend on the limits in force?** SPEC.md says "only on the readings and the current priorities", but a step has to start from somewhere. The limits are taken to be part of the rack's reading. No clock or history goes into a decision.

## What must always hold
1. No device is ever throttled below its minimum, or allowed more than its maximum.
2. Over the cap, the lowest-priority device that still has power to give up is throttled. Nothing is throttled otherwise.
3. One decision changes one device, by one step at most, in whole watts.
4. Power is given back only when the headroom exceeds the release margin, and giving it back doesn't push a steady load over the cap.
5. On a steady reading or a steady load, no device flaps between two levels.
6. The same readings, limits and priorities always give the same decision.
7. Moving a device changes only its place in the order, and it's the selected device that moves.

## Other rules
- A device that draws no more than its minimum has nothing to give up, so it's passed over.
- The last step to a minimum or a maximum may be a short one.
- Power goes back to the highest-priority throttled device first.
