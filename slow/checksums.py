#!/usr/bin/env python3
"""Works out the checksums that the tests pin, with no region and none of the program's code.

It hashes in plain Python, which takes a few minutes, so the gate doesn't run it.
"""
import pathlib
import struct
import sys

PROJECT = pathlib.Path(__file__).resolve().parent.parent
sys.path.insert(0, str(PROJECT / "test"))
import shapes

MASK = 2**64 - 1
P1, P2, P3 = 0x9E3779B185EBCA87, 0xC2B2AE3D27D4EB4F, 0x165667B19E3779F9
P4, P5 = 0x85EBCA77C2B2AE63, 0x27D4EB2F165667C5


def rotate(word, bits):
    word &= MASK
    return (word << bits | word >> 64 - bits) & MASK


def mix(lane, word):
    return rotate(lane + word * P2, 31) * P1 & MASK


def xxh64(data, seed):
    striped = len(data) // 32 * 32
    state = seed + P5
    if striped:
        lanes = [seed + P1 + P2, seed + P2, seed, seed - P1]
        for stripe in struct.iter_unpack("<4Q", data[:striped]):
            lanes = list(map(mix, lanes, stripe))
        state = sum(map(rotate, lanes, [1, 7, 12, 18]))
        for lane in lanes:
            state = (state ^ mix(0, lane)) * P1 + P4 & MASK

    state += len(data)
    rest = data[striped:]
    while len(rest) >= 8:
        state = rotate(state ^ mix(0, int.from_bytes(rest[:8], "little")), 27) * P1 + P4
        rest = rest[8:]
    if len(rest) >= 4:
        state = rotate(state ^ int.from_bytes(rest[:4], "little") * P1, 23) * P2 + P3
        rest = rest[4:]
    for byte in rest:
        state = rotate(state ^ byte * P5, 11) * P1

    state &= MASK
    state = (state ^ state >> 33) * P2 & MASK
    state = (state ^ state >> 29) * P3 & MASK
    return state ^ state >> 32


def pattern(size, seed):
    words = [seed + i * 0x9E3779B97F4A7C15 & MASK | 0x0101010101010101 for i in range(size // 8 + 1)]
    return struct.pack(f"<{len(words)}Q", *words)[:size]


def checksum(names, results, scratches, inputs):
    """Step 0 is the final one, and each step's inputs come after it."""
    checksums = [0] * len(names)
    for step in reversed(range(len(names))):
        seed = xxh64(names[step].encode(), sum(checksums[i] for i in inputs[step]) & MASK)
        stamp = xxh64(pattern(scratches[step], seed), seed)
        checksums[step] = xxh64(pattern(results[step], stamp), stamp)
    return f"{checksums[0]:016x}"


example = checksum(
    names=["app", "assets", "code", "parser.o", "main.o"],
    results=[300, 400, 100, 60, 40],
    scratches=[100, 50, 20, 200, 900],
    inputs=[[1, 2], [], [3, 4], [], []],
)
assert f"checksum {example}" in (PROJECT / "src/main.tests").read_text(), example

names = [f"s{step}" for step in shapes.STEPS]
found = {name: checksum(names, *shapes.make_steps(name)) for name in shapes.SHAPES}
assert found == {name: shape.checksum for name, shape in shapes.SHAPES.items()}, found
