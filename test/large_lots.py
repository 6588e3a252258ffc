#!/usr/bin/env python3
# Tests that 5,000 bales of one brand are cataloged in 10 s when a lot may hold thousands. It's in
# Python so that it can draw the very clip that REVIEWS.md gives.
import os
import random
import resource
import subprocess
import sys


# Each bale is its weight, micron, strength and yield. The limit is on processor time, so that a busy
# machine doesn't fail the test.
def expect_quick(name, bales, min_bales, fewest_placed):
    rows = [f"{at + 1},A,{','.join(map(str, bale))},\n" for at, bale in enumerate(bales)]
    options = f"--min-bales {min_bales} --max-bales 9999 -t micron=0.5 -t strength=4 -t yield=3"
    run = subprocess.run(
        [os.environ["PROGRAM"], "-", *options.split()],
        input="bale,brand,weight,micron,strength,yield,declarations\n" + "".join(rows),
        stdout=subprocess.PIPE,
        text=True,
        preexec_fn=lambda: resource.setrlimit(resource.RLIMIT_CPU, (10, 10)),
    )
    if run.returncode != 0:
        sys.exit(f"{name} failed, or took over 10 s")

    placed = int(run.stdout.split()[2].replace(",", ""))
    if placed < fewest_placed:
        sys.exit(f"{name} has only {placed} bales in lots")


# An even clip, with 25 bales that are a little coarser than the rest.
def even_clip(rng):
    for at in range(5000):
        micron = round(rng.gauss(18.85 if at < 25 else 18, 0.1), 1)
        yield rng.randint(120, 204), micron, round(rng.gauss(35, 1)), round(rng.gauss(68, 1.2), 1)


# A clip whose large lot can spare nothing. On one test its bales come in pairs, as far above the
# average as below, and some are a whole tolerance away. On another, 30 odd bales are just near
# enough to try to borrow from it.
def balanced_clip(rng):
    means, tolerances = (18, 35, 68), (0.5, 4, 3)
    wide_test, odd_test = rng.sample(range(3), 2)
    odd_gap, steps = rng.choice([-1.9, 1.9]), rng.choice([2, 5, 100])
    for pair in range(2500):
        weight, gap = rng.randint(120, 204), rng.randint(1, steps) / steps
        for side in (-1, 1):
            test, offset = (odd_test, odd_gap) if pair < 15 else (wide_test, side * gap)
            results = list(means)
            results[test] = round(means[test] + offset * tolerances[test], 3)
            yield weight, *results


expect_quick("the review's clip", even_clip(random.Random(27)), 50, 4972)

for seed in range(6):
    min_bales = (50, 75, 100)[seed % 3]
    expect_quick(f"balanced clip {seed}", balanced_clip(random.Random(seed)), min_bales, 4970)
