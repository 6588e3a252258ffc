# Prints a file of 5,000 bales of one brand. Its arguments are the kind of clip and a seed. It's in
# Python because a seed has to give the same clip on every machine, and with awk it doesn't.
import random
import sys


# An even clip, with 25 bales that are a little coarser than the rest.
def even_clip(rng):
    for at in range(5000):
        micron = round(rng.gauss(18.85 if at < 25 else 18, 0.1), 1)
        yield rng.randint(120, 204), micron, round(rng.gauss(35, 1)), round(rng.gauss(68, 1.2), 1)


# A clip whose large lot can spare nothing. On one test its bales come in pairs, as far above the
# average as below, and some are a whole tolerance away. On another, 30 odd bales are just near
# enough to try to borrow from it.
def balanced_clip(rng):
    means, tolerances = (18, 35, 68), (0.5, 4, 3)
    wide_test, odd_test = rng.sample(range(3), 2)
    odd_gap, steps = rng.choice([-1.9, 1.9]), rng.choice([2, 5, 100])
    for pair in range(2500):
        weight, gap = rng.randint(120, 204), rng.randint(1, steps) / steps
        for side in (-1, 1):
            test, offset = (odd_test, odd_gap) if pair < 15 else (wide_test, side * gap)
            results = list(means)
            results[test] = round(means[test] + offset * tolerances[test], 3)
            yield weight, *results


kind, seed = sys.argv[1:]
draw = {"even": even_clip, "balanced": balanced_clip}[kind]
print("bale,brand,weight,micron,strength,yield,declarations")
for at, (weight, micron, strength, wool_yield) in enumerate(draw(random.Random(int(seed)))):
    print(f"{at + 1},A,{weight},{micron},{strength},{wool_yield},")
