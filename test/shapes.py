"""Builds of a million steps, for million.py and slow/checksums.py.

`python3 test/shapes.py NAME` prints one of them, which is handy for timing.
"""
import collections
import random
import sys

COUNT = 1_000_000
LAST = COUNT - 1
HALF = COUNT // 2
STEPS = range(COUNT)


# Each of these gives every step's inputs. Step 0 is the final one. `make_steps` drops any input
# that's repeated, or isn't a later step.
def chain():
    return ([step + 1] for step in STEPS)


def star():
    return ([] if step else STEPS for step in STEPS)


def comb():
    return ([] if step % 2 else [step + 1, step + 2] for step in STEPS)


def random_tree():
    inputs = [[] for _ in STEPS]
    for step in STEPS[1:]:
        inputs[int(random.random() * step)].append(step)
    return inputs


def header():
    return ([step + 1, LAST] for step in STEPS)


def two_before():
    return ([step + 1, step + 2] for step in STEPS)


def shared_star():
    return ([LAST - 1, LAST] if step else range(1, LAST - 1) for step in STEPS)


def two_chains():
    """The odd and the even steps are chains, whose uses of a leaf come together far above them."""
    links = [[step + 2, HALF + step, *random.choices(STEPS[HALF:], k=4)] for step in STEPS[1:HALF]]
    return [[1, 2]] + links + [[]] * HALF


def shared_random():
    return ([2 * step + 1, 2 * step + 2, *random.choices(STEPS[step:], k=2)] for step in STEPS)


# The checksums come from the model in slow/checksums.py, and not from the program.
Shape = collections.namedtuple("Shape", "inputs seed checksum")
TREES = {
    "chain": Shape(chain, "chain", "09a426614cb176f4"),
    "star": Shape(star, "star", "239e0199557f39c7"),
    "comb": Shape(comb, "comb", "0ffe8a8a180e38b1"),
    "random_tree": Shape(random_tree, "random", "d8f0a4560a71db8f"),
}
SHAPES = TREES | {
    "header": Shape(header, "header", "e85d98304337c1af"),
    "two_before": Shape(two_before, "two_before", "76bb12fd47770a69"),
    "shared_star": Shape(shared_star, "star", "a2952deb19a7a9ae"),
    "two_chains": Shape(two_chains, "two_chains", "8ac11756e49527d2"),
    "shared_random": Shape(shared_random, "random", "910f186e6f841108"),
}


def make_steps(name):
    """Returns the steps' result sizes, scratch sizes and inputs."""
    random.seed(SHAPES[name].seed)
    inputs = [
        [i for i in dict.fromkeys(wanted) if step < i < COUNT]
        for step, wanted in enumerate(SHAPES[name].inputs())
    ]
    return random.randbytes(COUNT), random.randbytes(COUNT), inputs


def text_of(results, scratches, inputs):
    lines = [
        f"s{step} {results[step]} {scratches[step]}{''.join([f' s{i}' for i in inputs[step]])}\n"
        for step in STEPS
    ]
    random.shuffle(lines)
    return "".join(lines)


if __name__ == "__main__":
    sys.stdout.write(text_of(*make_steps(sys.argv[1])))
