# Reviews

## 2027-01-08, after `--align`
**No bug was found.**

### What was tried
- 20,000 generated builds of up to 120 steps, against a separate model of README.md and NOTES.md. They had shared results, ties, sizes of 0 and near 2^63, N from 1 to 2^30, shuffled lines, and names such as `peak`, `keep` and NUL. The rows, `keep` lines, peak and refusals all matched. The 14,000 that were small enough to run had `used` equal to `peak`, and the same checksum as with no alignment. The 15,000 with up to eight steps had the lowest peak of any order.
- 60,000 more with a size within 3N bytes of 2^63, in the same way.
- A million steps in ten shapes, with up to three million inputs and an N of 1, 64 and 4096. Each took 0.5 to 6 s, and N never changed the checksum. Also 200,000 branches with many ties and huge sizes, and real runs with a result of 4.3 GB and with an N of 2^30.
- Odd sizes, and bad, missing and repeated values of `--align`. Cycles, repeats, a byte-order mark and UTF-16.
- A link, a pipe that stalls for 35 s, a file replaced during a run, output appended to the input, the program piped into itself, closed and full streams, and a region that can't be allocated.

### For the owner to decide
README.md or NOTES.md allows each of these, but each could hurt a user. Each was seen, and the likeliest are first. In an input, `\n` is LF and `\r` is CR.

1. **Lost input can give too low a peak, with exit code 0.** Should any of these be refused?
   - `b 20 900 a\na 10 5000\n` has a peak of 5010. Cut off after `a 10 50`, it has 930.
   - `a 10 5 # first\rb 20 900 a\r` has a peak of 15, since the comment hides b. With LF it has 930.
   - `a 1 0\n#b 900 0 a` has a peak of 1, so a final step whose name begins with # is dropped.
2. **Shared results can take far more room than they need to.** A chain of 1,000 results of 100 bytes, each of which uses the two before it, has a peak of 100000, though no step touches more than 300 bytes. A shared result is also built before the whole branch that uses it. So `all 0 0 a b\na 0 0 x h\nb 0 0 h\nx 0 1000\nh 1000 0` has a peak of 2000, where running x before h would need 1000.
3. **An empty result or scratch can start beyond the region.** With `--align 8`, `b 0 0 a\na 1 0` has a peak of 1, and b's `result`, `scratch` and `top` are all 8. A tool that allocates `peak` bytes and slices them by the rows goes out of range. This is the open question in NOTES.md.
4. **A name's control characters reach the terminal.** A name that has ESC `[2J` is printed as it is in its row, which matters if the steps come from someone else.
5. **Near 2^63, steps that fit can be refused, with an untrue reason.** With `-n --align 8`, these steps get a peak of 9223372036854775801:

       all 0 0 x y
       x 1 0 w
       w 9223372036854775792 0
       y 8 9223372036854775785

   With `all 0 0 y x`, the tie goes the other way, and they're refused: "finishing one branch at a time needs more than 9223372036854775807 bytes". No real build is that large.

## 2027-01-08, a second review, where the first didn't look
**No bug was found.**

### What was tried
- 60,000 generated texts, many of them damaged, against a new model. They had long names, leading zeros, every kind of white space, and several flaws at once. Each of the 42,000 refusals gave a true reason, with the right line or step. The 18,000 runs matched in full, down to the checksum's value, with sizes of up to 1,100 bytes.
- 3,000 keepers with up to 8,000 branches, whose sizes were rising, falling, tied or huge. Half had their ties broken by names with long common prefixes, NULs and high bytes. All matched the model. Also the sizes next to every power of 2 and of 10.
- "Exactly as before", against builds of the old commits: 4,000 inputs against 3a3aea3, before `--align`, and the 2,000 trees among them against 7cc1e08, before shared results. The output was the same, byte for byte.
- A million steps in ten shapes, such as a grid, a butterfly and nested diamonds, three of them also with paths as names. Each took 1 to 3.5 s. Also 4.6 GB of input, a name of 20 MB, a region of 22 GB that's mostly gaps, and a stack limit of 64 KB.
- Sockets, terminals and streams that don't block; a connection that's reset; standard input that's partly read; a file size limit that cuts off only the last byte; stopping and continuing; and signals while it reads, prints and runs. No lost input or output among these gave exit code 0.
- File names that aren't UTF-8 or look like options, `..` after a link, a folder, and files that claim a size of 0.

### For the owner to decide
These go on from the five above. Each was seen, and the likeliest are first.

6. **A large result with many users makes a run slow.** Each user reads all of it, as NOTES.md says. A chain of a million 1-byte steps that all use `h 1000000 0` reads a terabyte, and took 126 s, where its dry run took 0.9 s. README.md's times are for sizes of up to 255 bytes.
7. **README.md's "150 to 270 MB" is for short names, and doesn't say so.** The whole input stays in memory. With names like `build/release/obj/src/components/module_123456`, a million steps with three million inputs took 400 MB. With names like `s123456`, the most was 277 MB.
8. **A refusal doesn't show invisible characters,** so it can seem untrue. `app 1 1 lib\n` and `lib 1 1\n`, each saved with a byte-order mark and then joined by `cat`, give "input 'lib' isn't a step", since the second mark is part of a name. A no-break or zero-width space after the input `lib` gives a message that looks much the same.
9. **Joining files can change which steps there are, with exit code 0.** These are more cases of the first item.
   - `a 1 0 # leaf`, with no LF at its end, joined to `b 900 0 a\n`, has a peak of 1 and not 901, since the comment hides b.
   - `a 1 0\n`, joined to a byte-order mark and `#old 900 0 a\n`, has a peak of 901 and not 1, since the comment runs as a step.
10. **Two builds can be given one checksum on purpose,** in seconds. `generated_header 8 8` and `x0051442q1sFDROM 8 8` both give 27d748890fc835fa. README.md allows that. It matters if the checksum is used as a cache key for someone else's steps.
11. **README.md doesn't list exit code 101.** With its address space limited to 16 MB, the program stops with that code and "the system refused memory for the stack". With 64 MB it runs 100,000 steps.

## Since those reviews
The ticket "Fix five faults in reading and refusing steps" settled items 1, 3, 4, 5, 8 and 9. Each was either fixed or is now a limit in README.md. Items 2, 6, 7, 10 and 11 are still open.
