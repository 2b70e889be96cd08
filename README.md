# lowpeak

Orders a tree of build steps for the lowest peak of memory, and runs them in one region of exactly that size. Each finished result slides down over the inputs that it consumed.

Build it with `stet build`, which writes tmp/main. It reads a file, or standard input, that has a line for each step, in any order. Sizes are in bytes.

    $ cat examples/app.steps
    # name   result  scratch  inputs
    app      300     100      assets code
    assets   400     50
    code     100     20       parser.o main.o
    parser.o 60      200
    main.o   40      900
    $ tmp/main examples/app.steps
    base	result	scratch	top	step
    0	0	40	940	main.o
    40	40	100	300	parser.o
    0	100	200	220	code
    100	100	500	550	assets
    0	500	800	900	app
    peak 940
    used 940
    checksum 317e11cf128a409b

Taking each step's inputs as they're listed would have needed 1,400 bytes.

The rows are in the order that the steps run, and the numbers are offsets in the region. A step's inputs start at `base`, its result is built at `result`, and its scratch runs from `scratch` up to `top`. Then the result slides down to `base`. `peak` is the prediction, `used` is measured from the region's bytes after the run, and `checksum` is of the final result and of every byte that a step read on the way to it. A step's work is a stand-in that reads or writes every byte that it's given.

`--dry-run` stops after `peak`, and doesn't allocate the region. The exit code is 1 for steps that are malformed, too large or not one tree, 2 for a bad option or unreadable input, 3 if output was lost, and 102 if the region can't be allocated.

A run of a million shuffled steps, with sizes of up to 255 bytes, takes 0.5 to 0.75 s and 125 to 240 MB, depending on the shape. Nothing recurses.

## How sure it is
**Proved**
- No other order that finishes one branch at a time has a lower peak than the predicted one, and the chosen order of branches has exactly that peak. A tree is only refused as too large if one of its branches needs 2^63 bytes or more in every order. Reading the tree from the file, and turning the order into rows, are only tested.
- Running a step leaves every byte below its inputs, and every byte above its scratch, as it was. A slide moves bytes without changing them, even where the two places overlap. A step's work gets its inputs read-only, so they stay intact until it finishes. That the slide is given just the step's result is only tested.

**Checked on every run,** apart from a dry one, with a panic if it's false
- Every step runs exactly once, with its own inputs on top of the stack, at the offsets that were planned.
- The predicted peak equals the highest byte actually used.

**Only tested**
- Parsing, refusing what isn't one tree, and printing.
- On generated trees, the whole output matches a plain model that gives each buffer its own memory. On trees of up to seven steps, the peak is also compared with that of every order.
- test/million.py runs a million steps as a chain, a star, a comb and a random tree, and replays each printed row.

## The code
In src/, a run goes through parser, tree, ordering, schedule, report and runner, in that order. The allocator is stack.stet, and the stand-in work is work.stet.
