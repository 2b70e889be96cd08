#!/usr/bin/env python3
"""Runs a million steps of each shape through $PROGRAM, and replays its output on a plain stack."""
import concurrent.futures
import os
import subprocess

from shapes import COUNT, SHAPES, STEPS, TREES, make_steps, text_of

# Each is a shape's name and an alignment.
RUNS = [("random_tree", 64), ("shared_random", 16)] + [(name, 1) for name in SHAPES]


def padded(size, align):
    return -(-size // align) * align


def end_of(built_at, result, scratch, align):
    """Where the bytes that a step builds end. A gap with nothing above it isn't used."""
    if scratch:
        return padded(built_at + result, align) + scratch
    return built_at + result if result else 0


def lowest_peak(results, scratches, inputs, align):
    """Only for a tree."""
    peaks = [0] * COUNT
    for step in reversed(STEPS):
        held = peak = 0
        # A branch that uses no bytes adds nothing, wherever it goes.
        branches = [i for i in inputs[step] if peaks[i]]
        for i in sorted(branches, key=lambda i: padded(results[i], align) - peaks[i]):
            peak = max(peak, held + peaks[i])
            held += padded(results[i], align)
        peaks[step] = max(peak, end_of(held, results[step], scratches[step], align))
    return peaks[0]


def output_lines(text, align, *options):
    command = [os.environ["PROGRAM"], *options, *([f"--align={align}"] if align > 1 else [])]
    return subprocess.check_output(command, input=text, text=True).splitlines()


def replay(rows, keepers, results, scratches, inputs, align):
    """Checks every row, and returns the order of the steps and its peak."""
    order, stack, is_held, height, peak = [], [], bytearray(COUNT), 0, 0
    for row in rows:
        step = int(row.rpartition("s")[2])
        assert all([is_held[i] for i in inputs[step]]), row
        base = height
        while stack and keepers[stack[-1]] == step:
            is_held[stack[-1]] = False
            base -= padded(results[stack.pop()], align)
        scratch_at = padded(height + results[step], align)
        top = scratch_at + scratches[step]
        assert row == f"{base}\t{height}\t{scratch_at}\t{top}\ts{step}", row
        order.append(step)
        stack.append(step)
        is_held[step] = True
        peak = max(peak, end_of(height, results[step], scratches[step], align))
        height = padded(base + results[step], align)

    # A result that wasn't on top at its keeper's turn would still be here.
    assert stack == [0]
    assert len(set(order)) == COUNT
    return order, peak


def check(name, align):
    _, _, inputs = steps = make_steps(name)
    text = text_of(*steps)
    *schedule, used_line, checksum_line = output_lines(text, align)
    assert checksum_line == f"checksum {SHAPES[name].checksum}", checksum_line

    _, *lines, peak_line = schedule
    rows, keep_lines = lines[:COUNT], lines[COUNT:]

    # A step's keeper is its only user, unless a keep line names one.
    keepers, user_counts, kept = [None] * COUNT, [0] * COUNT, []
    for step in STEPS:
        for i in inputs[step]:
            keepers[i] = step
            user_counts[i] += 1
    for line in keep_lines:
        step, keeper = map(int, line.removeprefix("keep s").split(" until s"))
        keepers[step] = keeper
        kept.append(step)

    order, peak = replay(rows, keepers, *steps, align)
    assert kept == [step for step in order if user_counts[step] > 1]
    assert (peak_line, used_line) == (f"peak {peak}", f"used {peak}")
    if name in TREES:
        assert peak == lowest_peak(*steps, align)
        assert output_lines(text, align, "--dry-run") == schedule


if __name__ == "__main__":
    with concurrent.futures.ProcessPoolExecutor(4) as pool:
        checks = [pool.submit(check, name, align) for name, align in RUNS]
        for (name, align), done in zip(RUNS, checks):
            if error := done.exception():
                raise AssertionError(f"{name}, aligned to {align}") from error
