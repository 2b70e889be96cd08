#!/usr/bin/env python3
"""Runs a million steps that share results through $PROGRAM, and replays its output on a plain stack.

`shared.py SHAPE` only prints that shape's steps, which is handy for timing.
"""
import concurrent.futures
import random
import sys

from million import COUNT, end_of, output_lines, padded, text_of

LAST = COUNT - 1
HALF = COUNT // 2


def two_chains(step):
    """The odd and the even steps are chains, whose uses of a leaf come together far above them."""
    if step == 0:
        return [1, 2]
    if step >= HALF:
        return []
    return [step + 2, HALF + step, *random.choices(range(HALF, COUNT), k=4)]


# Each shape gives a step's inputs, which come after it. Step 0 is the final one.
SHAPES = {
    "header": lambda step: [step + 1, LAST],
    "two_before": lambda step: [step + 1, step + 2],
    "star": lambda step: [LAST - 1, LAST] if step else range(1, LAST - 1),
    "two_chains": two_chains,
    "random": lambda step: [2 * step + 1, 2 * step + 2, *random.choices(range(step, COUNT), k=2)],
}

# These come from the model in slow/checksums.py, and not from the program.
CHECKSUMS = {
    "header": "e85d98304337c1af",
    "two_before": "76bb12fd47770a69",
    "star": "a2952deb19a7a9ae",
    "two_chains": "8ac11756e49527d2",
    "random": "910f186e6f841108",
}


def make_steps(shape):
    random.seed(shape)
    inputs = [
        [i for i in dict.fromkeys(SHAPES[shape](step)) if step < i < COUNT] for step in range(COUNT)
    ]
    return random.randbytes(COUNT), random.randbytes(COUNT), inputs


def check(shape, align):
    results, scratches, inputs = steps = make_steps(shape)
    _, *lines, peak_line, used_line, checksum_line = output_lines(text_of(*steps), align)
    rows, keep_lines = lines[:COUNT], lines[COUNT:]
    assert checksum_line == f"checksum {CHECKSUMS[shape]}", (shape, checksum_line)

    keepers, user_counts = [None] * COUNT, [0] * COUNT
    for step in range(COUNT):
        for i in inputs[step]:
            keepers[i] = step
            user_counts[i] += 1

    kept = []
    for line in keep_lines:
        step, keeper = map(int, line.removeprefix("keep s").split(" until s"))
        keepers[step] = keeper
        kept.append(step)

    order, stack, is_held, height, peak = [], [], bytearray(COUNT), 0, 0
    for row in rows:
        step = int(row.rpartition("s")[2])
        assert all([is_held[i] for i in inputs[step]]), (shape, row)
        base = height
        while stack and keepers[stack[-1]] == step:
            is_held[stack[-1]] = False
            base -= padded(results[stack.pop()], align)
        scratch_at = padded(height + results[step], align)
        top = scratch_at + scratches[step]
        assert row == f"{base}\t{height}\t{scratch_at}\t{top}\ts{step}", (shape, row)
        order.append(step)
        stack.append(step)
        is_held[step] = True
        peak = max(peak, end_of(height, results[step], scratches[step], align))
        height = padded(base + results[step], align)

    assert stack == [0] and len(set(order)) == COUNT, shape
    assert kept == [step for step in order if user_counts[step] > 1], shape
    assert (peak_line, used_line) == (f"peak {peak}", f"used {peak}"), shape


if __name__ == "__main__":
    if len(sys.argv) > 1:
        sys.stdout.write(text_of(*make_steps(sys.argv[1])))
    else:
        with concurrent.futures.ProcessPoolExecutor(3) as pool:
            runs = [(shape, 1) for shape in SHAPES] + [("random", 16)]
            list(pool.map(check, *zip(*runs)))
