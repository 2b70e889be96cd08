// A result that several steps use is built once, and stays until its keeper finishes.
import server/scenarios
import ./helpers { expect_printed }

with scenarios

test "a shared header is built once, and kept until its users come together" {
  steps = """
    app 300 100 assets code
    assets 400 50
    code 100 20 parser.o main.o
    parser.o 60 200 config.h
    main.o 40 900 config.h
    config.h 30 10
    """

  lines = """
    0 0 30 40 config.h
    30 30 70 970 main.o
    70 70 130 330 parser.o
    0 130 230 250 code
    100 100 500 550 assets
    0 500 800 900 app
    keep config.h until code
    peak 970
    used 970
    checksum bbe013415a577df4
    """

  expect_printed("", steps, lines)
}

test "a shared result isn't always built first" {
  steps = """
    all 1 0 docs a b big
    docs 100 500
    a 10 1000 h
    b 10 0 h
    h 5 0
    big 1 1012
    """

  lines = """
    0 0 1 1013 big
    1 1 6 6 h
    6 6 16 1016 a
    16 16 116 616 docs
    116 116 126 126 b
    0 126 127 127 all
    keep h until all
    peak 1016
    """

  expect_printed("-n", steps, lines)
}

// Running x before h would need only 1000 bytes, but it leaves a's branch unfinished.
test "a shared result is built before the whole branch that uses it" {
  lines = """
    0 0 1000 1000 h
    1000 1000 1000 2000 x
    1000 1000 1000 1000 a
    1000 1000 1000 1000 b
    0 1000 1000 1000 all
    keep h until all
    peak 2000
    """

  expect_printed("-n", "all 0 0 a b\na 0 0 x h\nb 0 0 h\nx 0 1000\nh 1000 0\n", lines)
}

test "shared results have keepers at different depths, and one of those is also a user" {
  steps = """
    dist 8 4 tool tests lib
    tool 20 30 lib gen.h
    tests 0 90 lib
    lib 50 10 x.o y.o
    x.o 16 70 gen.h private.h
    y.o 24 40 private.h
    private.h 6 2
    gen.h 12 5
    """

  lines = """
    0 0 12 17 gen.h
    12 12 18 20 private.h
    18 18 34 104 x.o
    34 34 58 98 y.o
    12 58 108 118 lib
    62 62 62 152 tests
    62 62 82 112 tool
    0 82 90 94 dist
    keep gen.h until dist
    keep private.h until lib
    keep lib until dist
    peak 152
    used 152
    checksum 88d5cbb4434ca9d2
    """

  expect_printed("", steps, lines)
}

test "in a tie, steps that their keeper doesn't list go first, by name" {
  steps = """
    top 1 0 q p m
    p 1 0 z a m
    q 1 0 z m a
    z 1 0
    m 1 0
    a 1 0
    """

  lines = """
    0 0 1 1 a
    1 1 2 2 z
    2 2 3 3 m
    3 3 4 4 q
    4 4 5 5 p
    0 5 6 6 top
    keep a until top
    keep z until top
    keep m until top
    peak 6
    """

  expect_printed("-n", steps, lines)
}

test "a shared result of size 0 is kept like any other" {
  steps = """
    top 2 0 p solo q
    p 3 7 h
    q 3 7 h
    solo 4 7
    h 0 1
    """

  lines = """
    0 0 0 1 h
    0 0 3 10 p
    3 3 7 14 solo
    7 7 10 17 q
    0 10 12 12 top
    keep h until top
    peak 17
    used 17
    checksum 101a20753b0ebea0
    """

  expect_printed("", steps, lines)
}
