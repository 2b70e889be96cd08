# Notes

## Open questions about the spec
- **What does a step do when it runs?** SPEC.md gives only sizes. So each step does stand-in work on real bytes: it reads all of its inputs, writes and reads all of its scratch, and writes all of its result. No other program is started.
- **May a result be built on top of its inputs?** Taken as no, since they stay intact until their consumer finishes. So a running step holds its inputs, its result and its scratch all at once.
- **Are sizes aligned?** Taken as no. The peak is "under the stated sizes", so nothing is padded.
- **Is more than one final step allowed?** Taken as no, since the spec says a tree, and a second one is likely to be a forgotten input. To plan several, list them as the inputs of a step of size 0.
- **Should the region have a cap?** Taken as no, since the spec gives none. So one short line can ask for all of the machine's memory. The alternative is an option that refuses to run above a given peak.
- **Does a lone CR end a line?** Taken as no: only LF does. So in a file whose lines end with CR alone, the first comment hides all the steps after it, and what's left may run with no warning. The alternative is to end a line there, or to refuse the file.
- **Should input that was cut short be noticed?** Taken as no, since the format has no end mark. If a pipe's writer dies and what it wrote is a tree, that tree runs. The alternative is to require a count of the steps.
- **Should the rows escape control characters in names?** Taken as no, so that a script gets each name exactly. A name can then send codes to a terminal. The alternative is to escape or refuse such names.

## Rules that must always hold
1. No other order that finishes one branch at a time has a lower peak.
2. A step's inputs stay intact until it finishes.
3. The predicted peak equals the highest byte actually used.
4. Every step runs exactly once, after all of its inputs.
5. A million steps work in any shape, even as one chain. Nothing recurses.
6. A list of steps that isn't one tree is refused, and none of it runs.

## Other rules
- Branches that tie run in the order that their consumer lists them.
- The checksum depends on the steps' names, sizes and inputs, even beneath a result of size 0, and not on the order of lines or inputs.
- A name is any run of bytes without a space, tab, CR, LF or form feed, and is compared and printed as it is. A refusal escapes its control characters and any bytes that aren't UTF-8, as in `\x1b` and `\x{ff}`. A word that begins with # starts a comment.
- A byte-order mark at the start of the input is skipped.
- A size is plain decimal digits, from 0 to 2^63 - 1. There can be up to 2^32 - 1 steps.
- The schedule is printed before the run starts, so it's there even if memory runs out.
- If the reader of the output goes away, as `head` does, the command stops quietly with 141.
