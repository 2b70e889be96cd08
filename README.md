# lowpeak

lowpeak finds the order in which a build's steps need the least memory, among the orders that finish one branch of the build at a time.

A build is a list of *steps*. Each step reads the results of some other steps, which are its *inputs*, and writes a *result* of its own. While it runs, it also needs some working memory, its *scratch*. One step, the *final step*, isn't an input of any other. A result has to stay in memory until the steps that use it have run, so the order changes the *peak*, which is the most memory that's needed at once.

lowpeak prints the order, where each step's bytes go, and the peak. Then it runs the steps in one region of memory of exactly that size, to show that they fit. A step's work is a stand-in that reads or writes every byte that it's given.

## Running it
Build it with `stet build`, which writes tmp/main. It reads a file, or standard input, that has a line for each step, in any order. A line gives the step's name, the sizes of its result and scratch in bytes, and the names of its inputs.

    $ cat examples/app.steps
    # name   result  scratch  inputs
    app      300     100      assets code
    assets   400     50
    code     100     20       parser.o main.o
    parser.o 60      200
    main.o   40      900
    $ tmp/main examples/app.steps
    base	result	scratch	top	step
    0	0	40	940	main.o
    40	40	100	300	parser.o
    0	100	200	220	code
    100	100	500	550	assets
    0	500	800	900	app
    peak 940
    used 940
    checksum 317e11cf128a409b

Taking each step's inputs as they're listed would have needed 1,400 bytes.

The rows are in the order that the steps run, and the numbers are offsets in the region. Take the row for `code`. Its two inputs start at `base`, which is 0. It builds its result above them at 100, and its scratch runs from 200 up to a `top` of 220. When it finishes, its inputs aren't needed, so its result *slides* down over them to `base`. The next step then starts at 100.

`peak` is the prediction, and `used` is measured from the region's bytes after the run. `checksum` is of the final result, and of every byte that a step read on the way to it. With `--dry-run` or `-n`, the command stops after `peak`, and doesn't allocate the region.

| Exit code | What went wrong |
|-|-|
| 1 | The steps are malformed or too large, have a control character in a name, list an input twice, have a cycle or don't have just one final step. |
| 2 | An option is wrong, or the input can't be read. |
| 3 | Some output was lost. |
| 101 | The system refused memory at the start, or the program found a bug in itself and panicked. |
| 102 | The region can't be allocated. A system that grants more memory than it has free may kill the run instead. |
| 141 | The reader of the output went away, as `head` does. There's no message for this. |

## Shared results
Any number of steps may use one result. It's built once, and each of those *users* reads it where it lies.

    $ cat examples/shared.steps
    # name   result  scratch  inputs
    code     100     20       parser.o main.o
    parser.o 60      200      config.h
    main.o   40      900      config.h
    config.h 30      10
    $ tmp/main --dry-run examples/shared.steps
    base	result	scratch	top	step
    0	0	30	40	config.h
    30	30	70	970	main.o
    70	70	130	330	parser.o
    0	130	230	250	code
    keep config.h until code
    peak 970

A result stays in place until its *keeper* finishes. That's the nearest later step that all paths from it to the final step pass through: its only user, or the step where its users' work comes together. A `keep` line names it for each result with two or more users. A row's `base` is where the results that its step keeps begin, and those are what its own result slides over. An input that a step doesn't keep lies below that step's `base`, at the `base` of the input's own row. The checksum is what it would be if each user had its own copy of the shared step.

## Aligned offsets
Results are packed end to end, unless you give `--align N`, where N is a power of two from 1 to 2^30. Then each result and each scratch starts at the first multiple of N that's at or after the end of what lies beneath it, both where it's built and once it has slid down.

    $ tmp/main --align 8 examples/app.steps
    base	result	scratch	top	step
    0	0	40	940	main.o
    40	40	104	304	parser.o
    0	104	208	228	code
    104	104	504	554	assets
    0	504	808	908	app
    peak 940
    used 940
    checksum 317e11cf128a409b

Offsets count from the start of the region. A step gets just the sizes that it asked for, so `top` isn't rounded up, and no step reads or writes a gap. The checksum is the same for every N. The order may not be, since it's the one with the lowest peak once the gaps are counted.

**A row with no scratch can have a `top` above `peak`,** by less than N. Its empty scratch is aligned like any other, but `peak` is still the highest byte used, and the gap isn't used. So with `--align 8`, the step `a 1 0` has a `top` of 8 and a peak of 1. An empty result can start above `peak` in the same way, and `used` leaves those gaps out too. **A tool that slices a region by the rows should allow `peak` rounded up to a multiple of N,** which no offset exceeds.

Steps are too large just when their lowest peak, rounded up in that way, is 2^63 or more.

## How the steps are read
LF, CR LF and a lone CR each end one line, in any mix. Any byte-order marks at the start of a line are skipped, so files that have them can be joined with `cat`. Anywhere else, even after a space, a mark is part of its word.

Spaces, tabs and form feeds separate words. A word that begins with # starts a comment, which may hold anything. A step's or input's name is refused if it has a control character: a byte below 32, byte 127, or U+0080 to U+009F in UTF-8. Any other name is compared and printed as it is, even if it isn't UTF-8.

When a refusal quotes a word that has a byte above 127, it also spells the word with those bytes in hex, since a character may be invisible. So a no-break space after `lib` shows as `(lib\xc2\xa0)`.

## Limits
**The peak is only the lowest of the orders that finish one branch at a time.** A step's *branch* is the step and the branches of all that it keeps. An order that switches between unfinished branches, or frees a shared result before its keeper finishes, can need less memory.
- A result can outlast its last user, since its room isn't freed until its keeper finishes. So in a chain where each step uses the two before it, every result stays until the final step.
- A shared result is built before the whole branch that uses it, which can raise the peak. These steps need 2000 bytes, where running x before h would need 1000.

      all 0 0 a b
      a 0 0 x h
      b 0 0 h
      x 0 1000
      h 1000 0

**Three mistakes can't be told from good input,** so they can give a wrong peak with exit code 0.
- Input that was cut short runs if what arrived is valid. `a 10 5000`, cut off after `a 10 50`, has a peak of 60.
- A file with no last line end, joined to another, merges two lines. If the first of them has a comment, it hides the second.
- A name that begins with # starts a comment. So `#b 900 0 a` isn't a step.

**A million small steps take seconds.** With shuffled lines and sizes of up to 255 bytes, a run takes 0.4 to 0.9 s if no result is shared, and 1 to 5 s with shared results and up to three million inputs. Those times are for small results, since each user reads all of a shared one. A million steps that all use one result of a megabyte take about two minutes.

**Those runs take 150 to 280 MB if the names are short,** like `s123456`. The whole input stays in memory, so longer names take more. With names of 46 bytes and three million inputs, a run takes about 400 MB.

**The checksum is no cache key for someone else's steps.** It has 64 bits and isn't cryptographic, so two builds can be given one checksum on purpose.

## What is proved and what is tested
All of this holds for every N, which is 1 without `--align`.

### Proved of the schedule
These hold for a dry run too. They start from the steps as they were read, since reading them and handing them to the proved code are only tested.
- **The peak is the lowest.** The rows finish one branch at a time. No other order that does so, and runs each step after its inputs, has a lower peak with the same N.
- **The peak is right.** It's where the highest byte of any result or scratch ends, which is the highest `top` if N is 1. No offset exceeds it, once it's rounded up to a multiple of N.
- **Every step has exactly one row,** after the rows of all its inputs. It's planned with its own sizes and inputs, and with the keeper that's defined above.
- **No row overlaps a result that's still needed.** Each result lies between its keeper's `base` and `result`, and below the `base` of any other user. Every row that runs while it waits stays above it.
- **Offsets are aligned.** Every `base`, `result` and `scratch` is a multiple of N, and each gap is shorter than N. Nothing is claimed of the region's own address.
- **Just the right steps are accepted.** They have one final step, no cycle and no input that a step lists twice, and they aren't too large. Checking and planning them never panics, overflows, hangs or recurses, if there's memory for it.
- **The schedule is what's printed.** The output has its rows, each with its step's name, then the `keep` lines in the same order, and then the peak. Each name has passed the check for control characters. A write that fails is always passed on to the code that chooses the exit code.

### Proved of a run
These hold unless the run panics or runs out of memory first.
- **The steps run in the order of the rows,** and a run that finishes has run them all. It only starts after the schedule has been printed, and never in a dry run.
- **A step reads each of its inputs once,** and no other result, and can't change them. Then its work is done once, with just the room that it asked for. Its result and scratch each start at a multiple of N, unless they're empty.
- **Results stay intact.** A result slides down unchanged, and stays so for as long as it waits. Each of its users reads just the bytes that its step wrote.
- **A step writes only its own bytes,** which are its scratch, the place where its result is built and the place that it slides to. So it writes no gap, though a gap may still hold an earlier step's bytes.

### Checked on every run
A run panics if either of these is false.
- Every step works at the offsets in its row. It finds what it keeps on top of the other results, and all of its inputs still in the region.
- The predicted peak equals the highest byte actually used, which is measured as the highest byte that isn't zero.

### Only tested
- The input is read as this page says. That covers lines, byte-order marks, sizes, missing and repeated names, which bytes are control characters, and N.
- A refusal gives the right reason, and escapes and spells the words that it quotes.
- The exit codes and the `used` and `checksum` lines are right, and printing doesn't panic.
- Where several orders have the lowest peak, the one that's printed follows the rule in NOTES.md.
- The stand-in work hashes every byte of an input, and writes every byte that it's given with something other than zero.
- The checksum changes with any name, size, input or damaged byte, and not with N or the order of lines or inputs.

The tests generate builds, with and without shared results and with N from 1 to 64, and compare the whole output with that of a slow, plain model. With up to seven steps, they also compare the peak with that of every order. test/million.py runs a million steps in nine shapes, replays their rows and compares their checksums. No limit on time is proved.

## The code
In src/, a run goes through lines, parser, graph, tree, ordering, schedule, report and runner, in that order. The tree has each step under its keeper, which keepers.stet finds. For the ordering, waits.stet finds which branches must wait for others, and settling.stet arranges those. The allocator is stack.stet, alignment.stet works out the gaps, the stand-in work is work.stet, and refusals.stet words the refusals. layout.stet defines what the schedule claims of its rows, and src/proofs/ has the lemmas.

`stet prove` proves the claims, and `stet test --scripts` runs the tests. A module's tests are beside it, and src/command/ has those of the whole command, with a file for each subject. Their sample builds come from samples.tests. The slow model of any build is build_model.tests, and tree_model.tests is a simpler one for builds that share nothing.

The builds of a million steps are in test/shapes.py. Their expected checksums come from slow/checksums.py, a model that shares no code with the program. That takes about seven minutes, so run it by hand if the work or the shapes change.
