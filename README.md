# lowpeak

Orders build steps for the lowest peak of memory, and runs them in one region of exactly that size. Each finished result slides down over the results that it kept.

Build it with `stet build`, which writes tmp/main. It reads a file, or standard input, that has a line for each step, in any order. Sizes are in bytes.

    $ cat examples/app.steps
    # name   result  scratch  inputs
    app      300     100      assets code
    assets   400     50
    code     100     20       parser.o main.o
    parser.o 60      200
    main.o   40      900
    $ tmp/main examples/app.steps
    base	result	scratch	top	step
    0	0	40	940	main.o
    40	40	100	300	parser.o
    0	100	200	220	code
    100	100	500	550	assets
    0	500	800	900	app
    peak 940
    used 940
    checksum 317e11cf128a409b

Taking each step's inputs as they're listed would have needed 1,400 bytes.

The rows are in the order that the steps run, and the numbers are offsets in the region. The results that a step keeps, which in a tree are its inputs, start at `base`. Its own result is built at `result`, and its scratch runs from `scratch` up to `top`. Then the result slides down to `base`. `peak` is the prediction, `used` is measured from the region's bytes after the run, and `checksum` is of the final result and of every byte that a step read on the way to it. A step's work is a stand-in that reads or writes every byte that it's given.

`--dry-run` stops after `peak`, and doesn't allocate the region. The exit code is 1 for steps that are malformed or too large, have a control character in a name, list an input twice, have a cycle or don't have just one final step. It's 2 for a bad option or unreadable input, 3 if output was lost, and 102 if the region can't be allocated. A system that grants more memory than it has free may kill the run instead.

A run of a million shuffled steps, with sizes of up to 255 bytes, takes 0.4 to 0.9 s for a tree, depending on the shape. With shared results and up to three million inputs it takes 1 to 5 s. Both take 150 to 270 MB. Nothing recurses.

## How the steps are read
LF, CR LF and a lone CR each end one line, in any mix. Any byte-order marks at the start of a line are skipped, so files that have them can be joined with `cat`. Anywhere else, even after a space, a mark is part of its word.

Spaces, tabs and form feeds separate words. A word that begins with # starts a comment, which may hold anything. A step's or input's name is refused if it has a control character: a byte below 32, byte 127, or U+0080 to U+009F in UTF-8. Any other name is compared and printed as it is, even if it isn't UTF-8.

When a refusal quotes a word that has a byte above 127, it also spells the word with those bytes in hex, since a character may be invisible. So a no-break space after `lib` shows as `(lib\xc2\xa0)`.

**Three mistakes can't be told from good input,** so they can give a wrong peak with exit code 0.
- Input that was cut short runs if what arrived is valid. `a 10 5000`, cut off after `a 10 50`, has a peak of 60.
- A file with no last line end, joined to another, merges two lines. If the first of them has a comment, it hides the second.
- A name that begins with # starts a comment. So `#b 900 0 a` isn't a step.

## Shared results
Any number of steps may use one result. It's built once, and each of them reads it where it lies.

    $ cat examples/shared.steps
    # name   result  scratch  inputs
    code     100     20       parser.o main.o
    parser.o 60      200      config.h
    main.o   40      900      config.h
    config.h 30      10
    $ tmp/main --dry-run examples/shared.steps
    base	result	scratch	top	step
    0	0	30	40	config.h
    30	30	70	970	main.o
    70	70	130	330	parser.o
    0	130	230	250	code
    keep config.h until code
    peak 970

A result stays in place until its *keeper* finishes. That's the nearest later step that all paths from it to the final step pass through: its only user, or the step where its users' work comes together. A `keep` line names it for each result with two or more users. An input that a step doesn't keep lies below that step's `base`, at the `base` of the input's own row. The checksum is what it would be if each user had its own copy of the shared step.

**A result can outlast its last user,** since its room isn't freed until its keeper finishes. So in a chain where each step uses the two before it, every result stays until the final step.

## Aligned offsets
Results are packed end to end, unless you give `--align N`, where N is a power of two from 1 to 2^30. Then each result and each scratch starts at the first multiple of N that's at or after the end of what lies beneath it, both where it's built and once it has slid down.

    $ tmp/main --align 8 examples/app.steps
    base	result	scratch	top	step
    0	0	40	940	main.o
    40	40	104	304	parser.o
    0	104	208	228	code
    104	104	504	554	assets
    0	504	808	908	app
    peak 940
    used 940
    checksum 317e11cf128a409b

Offsets count from the start of the region. A step gets just the sizes that it asked for, so `top` isn't rounded up, and no step reads or writes a gap. The checksum is the same for every N. The order may not be, since it's the one with the lowest peak once the gaps are counted.

**A row with no scratch can have a `top` above `peak`,** by less than N. Its empty scratch is aligned like any other, but `peak` is still the highest byte used, and the gap isn't used. So with `--align 8`, the step `a 1 0` has a `top` of 8 and a peak of 1. An empty result can start above `peak` in the same way, and `used` leaves those gaps out too. **A tool that slices a region by the rows should allow `peak` rounded up to a multiple of N,** which no offset exceeds.

Steps are too large just when their lowest peak, rounded up in that way, is 2^63 or more.

## How sure it is
A step's *branch* is the step and the branches of all that it keeps. An *order* here is one that finishes one branch at a time, and runs each step after its inputs. An order that switches between unfinished branches, or frees a shared result before its keeper finishes, can need less memory. All of this holds for every N, which is 1 without `--align`.

**Proved of the schedule,** so of a dry run too
- Unless they're too large, the steps are accepted just when they have one final step, no cycle, and no step that lists an input twice. Each is then planned once, with its own sizes and inputs, and with the keeper that's defined above. Checking the steps and finding their keepers never panics, hangs or recurses.
- Every step has exactly one row, after the rows of all its inputs, however many steps use it.
- Each result lies between its keeper's `base` and `result`, and below the `base` of any other user. Every row that runs while it waits for one of those stays above it.
- Every `base`, `result` and `scratch` is a multiple of N, and each gap is shorter than N. Those are offsets: nothing is claimed of the region's own address.
- `peak` is where the highest byte of any result or scratch ends. If N is 1, that's the highest `top` of any row. No offset exceeds `peak` rounded up to a multiple of N.
- The rows finish one branch at a time, and no other order that does so has a lower peak with the same N.
- The steps are refused as too large just when their lowest peak, rounded up to a multiple of N, is 2^63 or more. Otherwise they're scheduled, with no panic, overflow or recursion, if there's memory to do so.
- What's printed is those rows, each with its step's name, then the `keep` lines in the same order, and then the peak. Each of those names has passed the check for control characters. A write that fails is always passed on to the code that chooses the exit code.

Reading the steps and their names, and handing them to the proved code, are only tested. So are which bytes that check finds, and that printing never panics.

**Proved of a run,** unless it runs out of memory or panics first
- The steps run in the order of the rows, and a run that finishes has run them all.
- A step reads each input that it lists once, and no other result, and can't change them. Then its work is done once, with just the room that it asked for. Its result and scratch each start at a multiple of N, unless they're empty.
- Its result slides down unchanged. A step changes only its scratch, the place where its result is built and the place that it slides to. So it writes no gap, though a gap may still hold an earlier step's bytes.
- A result stays just as its step wrote it for as long as it waits, and those are the bytes that each of its users reads.
- A schedule is only run after it has been printed, and never in a dry run.

**Checked on every run,** apart from a dry one, with a panic if it's false
- The run follows the schedule: every step works at the offsets in its row, finds what it keeps on top of the stack, and finds all of its inputs still on the stack.
- The predicted peak equals the highest byte actually used. That's measured as the highest byte that isn't zero.

**Only tested**
- Splitting the text into lines, names and sizes, skipping byte-order marks, finding every name that's there, refusing a repeated one, reading N, the reason that a refusal gives and how it escapes and spells a word, the `used` and `checksum` lines, and the exit codes.
- That the stand-in work hashes every byte of an input, and writes every byte that it's given with something other than zero.
- That the checksum changes with any name, size, input or damaged byte, even beneath a result of size 0, and not with N or the order of lines or inputs. It has 64 bits and isn't cryptographic, so two builds can share one.
- Which order is printed, where several have the lowest peak.
- On generated steps, with and without shared results, and with N from 1 to 64, the whole output matches a plain model that gives each buffer its own memory. With an N of 1, it also does under any mix of line ends, comments and byte-order marks. With up to seven steps, the peak is also compared with that of every order.
- test/million.py runs a million steps as four trees and five shapes with shared results, and one of each with `--align`. It replays the rows and `keep` lines, and compares the checksum. No limit on time is proved. The expected checksums come from slow/checksums.py, a model that shares no code with the program. That takes about seven minutes, so run it by hand if the work or the shapes change.

## The code
In src/, a run goes through lines, parser, graph, tree, ordering, schedule, report and runner, in that order. The tree has each step under its keeper, which keepers.stet finds. For the ordering, waits.stet finds which branches must wait for others, and settling.stet arranges those. The allocator is stack.stet, alignment.stet works out the gaps, and the stand-in work is work.stet. layout.stet defines what the schedule claims of its rows, and src/proofs/ has the lemmas.
