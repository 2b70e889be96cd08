# Reviews

## 2027-01-08, after `--align`
**No bug was found.**

### What was tried
- 20,000 generated builds of up to 120 steps, against a separate model of README.md and NOTES.md. They had shared results, ties, sizes of 0 and near 2^63, N from 1 to 2^30, shuffled lines, and names such as `peak`, `keep` and NUL. The rows, `keep` lines, peak and refusals all matched. The 14,000 that were small enough to run had `used` equal to `peak`, and the same checksum as with no alignment. The 15,000 with up to eight steps had the lowest peak of any order.
- 60,000 more with a size within 3N bytes of 2^63, in the same way.
- A million steps in ten shapes, with up to three million inputs and an N of 1, 64 and 4096. Each took 0.5 to 6 s, and N never changed the checksum. Also 200,000 branches with many ties and huge sizes, and real runs with a result of 4.3 GB and with an N of 2^30.
- Odd sizes, and bad, missing and repeated values of `--align`. Cycles, repeats, a byte-order mark and UTF-16.
- A link, a pipe that stalls for 35 s, a file replaced during a run, output appended to the input, the program piped into itself, closed and full streams, and a region that can't be allocated.

### For the owner to decide
README.md or NOTES.md allows each of these, but each could hurt a user. Each was seen, and the likeliest are first. In an input, `\n` is LF and `\r` is CR.

1. **Lost input can give too low a peak, with exit code 0.** Should any of these be refused?
   - `b 20 900 a\na 10 5000\n` has a peak of 5010. Cut off after `a 10 50`, it has 930.
   - `a 10 5 # first\rb 20 900 a\r` has a peak of 15, since the comment hides b. With LF it has 930.
   - `a 1 0\n#b 900 0 a` has a peak of 1, so a final step whose name begins with # is dropped.
2. **Shared results can take far more room than they need to.** A chain of 1,000 results of 100 bytes, each of which uses the two before it, has a peak of 100000, though no step touches more than 300 bytes. A shared result is also built before the whole branch that uses it. So `all 0 0 a b\na 0 0 x h\nb 0 0 h\nx 0 1000\nh 1000 0` has a peak of 2000, where running x before h would need 1000.
3. **An empty result or scratch can start beyond the region.** With `--align 8`, `b 0 0 a\na 1 0` has a peak of 1, and b's `result`, `scratch` and `top` are all 8. A tool that allocates `peak` bytes and slices them by the rows goes out of range. This is the open question in NOTES.md.
4. **A name's control characters reach the terminal.** A name that has ESC `[2J` is printed as it is in its row, which matters if the steps come from someone else.
5. **Near 2^63, steps that fit can be refused, with an untrue reason.** With `-n --align 8`, these steps get a peak of 9223372036854775801:

       all 0 0 x y
       x 1 0 w
       w 9223372036854775792 0
       y 8 9223372036854775785

   With `all 0 0 y x`, the tie goes the other way, and they're refused: "finishing one branch at a time needs more than 9223372036854775807 bytes". No real build is that large.
