# Notes

N is the value of `--align`, or 1 without it.

## Rules that must always hold
1. No other order that finishes one branch at a time, and runs each step after its inputs, has a lower peak with the same N.
2. A result stays intact and in place until its keeper finishes, so each of its users reads exactly the bytes that its step wrote.
3. The predicted peak equals the highest byte actually used.
4. Every step runs exactly once, after all of its inputs, however many steps use it.
5. A million small steps with three million inputs take seconds in any shape, even as one chain. Nothing recurses.
6. A list of steps is refused, and none of it runs, unless it has one final step, no cycle, and no step that lists an input twice.
7. Every result and scratch starts at a multiple of N, and no offset exceeds the peak, rounded up to a multiple of N.
8. The same steps give the same standard output, whatever the order of their lines, their line ends, or any byte-order marks at the starts of lines. The order of lines or inputs never decides whether they're accepted.
9. The checksum depends on the steps' names, sizes and inputs, even beneath a result of size 0, and not on N or the order of inputs.
10. No control character from the input reaches standard output or standard error unescaped.

## Other rules
- A keeper's branches are settled from last to first. Of those whose result isn't used anywhere in another unsettled branch, the one whose peak exceeds its result least goes last.
  - A branch's peak leaves out the shared results below it, and its result is rounded up to a multiple of N. A branch that uses no bytes at all counts as exceeding its result by 1 - N, which is the least that any can.
  - Of those that tie, the latest in the keeper's list of inputs goes last. Kept steps that aren't in that list count as coming before the rest, in byte order of their names.
- A result is never built on top of its inputs. So a running step holds its inputs, all that it keeps, its result and its scratch at once.
- A size, which is from 0 to 2^63 - 1, and N are plain decimal digits. If `--align` is given twice, the last one counts.
- There can be up to 2^32 - 1 steps, and as many inputs in all.
- The region has no cap, so one short line can ask for all of the machine's memory.
- A refusal escapes control characters, marks that change the direction of text, and bytes that aren't UTF-8, as in `\x1b`, `\xc2\x9b` and `\x{ff}`.
- A step's stand-in work reads all of its inputs, writes and reads all of its scratch, and writes all of its result. No other program is started.
- To plan several final steps, list them as the inputs of a step of size 0.
