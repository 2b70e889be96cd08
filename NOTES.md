# Notes

## Open questions about the spec
None.

## Rules that must always hold
1. No other order that finishes one branch at a time, and runs each step after its inputs, has a lower peak with the same alignment.
2. A result stays intact and in place until its keeper finishes, so each of its users reads exactly the bytes that its step wrote.
3. The predicted peak equals the highest byte actually used.
4. Every step runs exactly once, after all of its inputs, however many steps use it.
5. A million small steps with three million inputs take seconds in any shape, even as one chain. Nothing recurses.
6. A list of steps is refused, and none of it runs, unless it has one final step, no cycle, and no step that lists an input twice.
7. With `--align N`, every result and scratch that a step is given starts at a multiple of N.
8. The checksum is the same for every N.
9. Without `--align`, or with `--align 1`, nothing is padded.
10. The same steps give the same output, whichever line ends they have, and with or without byte-order marks at the starts of lines.
11. No control character from the input reaches standard output or standard error unescaped.
12. The order of lines or inputs never decides whether steps are accepted.
13. No offset exceeds the peak, rounded up to a multiple of N.

## Other rules
- A keeper's branches are settled from last to first. Of those whose result isn't used anywhere in another unsettled branch, the one whose peak exceeds its result least goes last. Of those that tie, it's the latest in the keeper's list of inputs. Kept steps that it doesn't list count as listed before the rest, in byte order of their names. A branch's peak leaves out the shared results below it.
- With `--align N`, that result is rounded up to a multiple of N, so the order can change with N. A branch that uses no bytes at all counts as exceeding its result by 1 - N, which is the least that any can.
- A step does stand-in work on real bytes: it reads all of the inputs that it lists, writes and reads all of its scratch, and writes all of its result. It doesn't read a result that it only keeps. No other program is started.
- A result is never built on top of its inputs. So a running step holds its inputs, all that it keeps, its result and its scratch at once.
- N is plain decimal digits, as a size is. If `--align` is given twice, the last one counts.
- To plan several final steps, list them as the inputs of a step of size 0.
- The region has no cap, so one short line can ask for all of the machine's memory.
- The order of the lines changes nothing on standard output.
- The checksum depends on the steps' names, sizes and inputs, even beneath a result of size 0, and not on the order of lines or inputs.
- A refusal escapes control characters, marks that change the direction of text, and bytes that aren't UTF-8, as in `\x1b`, `\xc2\x9b` and `\x{ff}`.
- A size is plain decimal digits, from 0 to 2^63 - 1. There can be up to 2^32 - 1 steps, and as many inputs in all.
- The schedule is printed before the run starts, so it's there even if memory runs out.
- If the reader of the output goes away, as `head` does, the command stops quietly with 141.
