#!/usr/bin/env python3
"""Runs a million steps of each shape through $PROGRAM, and replays its output on a plain stack.

`million.py SHAPE` only prints that shape's steps, which is handy for timing.
"""
import os
import random
import subprocess
import sys

COUNT = 1_000_000

# Each shape gives the consumer of a step. Step 0 is the root.
SHAPES = {
    "chain": lambda step: step - 1,
    "star": lambda step: 0,
    "comb": lambda step: (step - 1) // 2 * 2,
    "random": lambda step: int(random.random() * step),
}

# These come from the model in slow/checksums.py, and not from the program.
CHECKSUMS = {
    "chain": "09a426614cb176f4",
    "star": "239e0199557f39c7",
    "comb": "0ffe8a8a180e38b1",
    "random": "d8f0a4560a71db8f",
}


def make_steps(shape):
    random.seed(shape)
    inputs = [[] for _ in range(COUNT)]
    for step in range(1, COUNT):
        inputs[SHAPES[shape](step)].append(step)
    return random.randbytes(COUNT), random.randbytes(COUNT), inputs


def text_of(results, scratches, inputs):
    lines = [
        f"s{step} {results[step]} {scratches[step]}{''.join([f' s{i}' for i in inputs[step]])}\n"
        for step in range(COUNT)
    ]
    random.shuffle(lines)
    return "".join(lines)


def padded(size, align):
    return -(-size // align) * align


def end_of(built_at, result, scratch, align):
    """Where the bytes that a step builds end. A gap with nothing above it isn't used."""
    if scratch:
        return padded(built_at + result, align) + scratch
    return built_at + result if result else 0


def lowest_peak(results, scratches, inputs, align):
    peaks = [0] * COUNT
    for step in reversed(range(COUNT)):
        held = peak = 0
        # A branch that uses no bytes adds nothing, wherever it goes.
        branches = [i for i in inputs[step] if peaks[i]]
        for i in sorted(branches, key=lambda i: padded(results[i], align) - peaks[i]):
            peak = max(peak, held + peaks[i])
            held += padded(results[i], align)
        peaks[step] = max(peak, end_of(held, results[step], scratches[step], align))
    return peaks[0]


def output_lines(text, align, *options):
    command = [os.environ["PROGRAM"], *options, *([f"--align={align}"] if align > 1 else [])]
    return subprocess.check_output(command, input=text, text=True).splitlines()


def check(shape, align):
    results, scratches, inputs = steps = make_steps(shape)
    text = text_of(*steps)
    *schedule, used_line, checksum_line = output_lines(text, align)
    assert checksum_line == f"checksum {CHECKSUMS[shape]}", (shape, checksum_line)
    assert output_lines(text, align, "--dry-run") == schedule, shape

    _, *rows, peak_line = schedule
    assert len(rows) == COUNT, (shape, len(rows))

    stack, height, peak = [], 0, 0
    for row in rows:
        step = int(row.rpartition("s")[2])
        consumed = [stack.pop() for _ in inputs[step]]
        assert sorted(consumed) == inputs[step], (shape, row)
        base = height - sum([padded(results[i], align) for i in consumed])
        scratch_at = padded(height + results[step], align)
        top = scratch_at + scratches[step]
        assert row == f"{base}\t{height}\t{scratch_at}\t{top}\ts{step}", (shape, row)
        stack.append(step)
        peak = max(peak, end_of(height, results[step], scratches[step], align))
        height = padded(base + results[step], align)

    assert stack == [0], shape
    assert peak == lowest_peak(*steps, align), shape
    assert (peak_line, used_line) == (f"peak {peak}", f"used {peak}"), shape


if __name__ == "__main__":
    if len(sys.argv) > 1:
        sys.stdout.write(text_of(*make_steps(sys.argv[1])))
    else:
        for name in SHAPES:
            check(name, 1)
        check("random", 64)
