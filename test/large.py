#!/usr/bin/env python3
"""Runs the built program on a very large list, and checks what it prints against the list itself."""
import math
import os
import random
import re
import subprocess

BUDGET, BANDS, MIN_SAMPLE = 9000, 8, 1000
BAND_LINE = re.compile(r"^ *\d+  (?:up to |(\d+) to )?(\d+) +(\d+) +(\d+)(  all)?$", re.MULTILINE)


def make_list():
    rng = random.Random(1)
    sizes = [min(3000, 1 + int(rng.lognormvariate(2.5, 1.3))) for _ in range(200_000)]
    return [(size, size * rng.randint(80, 300)) for size in sizes]


def read_bands(section):
    for match in BAND_LINE.finditer(section):
        low, high, members, sample, in_full = match.groups()
        low = 0 if "up to" in match[0] else int(low or high)
        yield range(low, int(high) + 1), int(members), int(sample), bool(in_full)


def check_design(section, lodgings):
    """Checks the rules and the printed error of one design, and returns that error."""
    bands = list(read_bands(section))
    assert len(bands) <= BANDS
    assert sum(sample for _, _, sample, _ in bands) == BUDGET
    for size in {size for size, _ in lodgings}:
        assert sum(size in sizes for sizes, *_ in bands) == 1, size

    variance = 0
    for sizes, members, sample, in_full in bands:
        figures = [figure for size, figure in lodgings if size in sizes]
        assert 1 <= sample <= members == len(figures)
        assert in_full == (sample == members)
        if not in_full:
            spread = members * sum(figure**2 for figure in figures) - sum(figures) ** 2
            variance += spread * (members - sample) / (sample * (members - 1))

    printed = int(re.search(r"Standard error: (\d+) ", section)[1])
    assert printed == round(math.sqrt(variance)), (printed, math.sqrt(variance))
    return printed


def run(*options):
    command = [os.environ["PROGRAM"], "list.csv", f"--budget={BUDGET}", f"--bands={BANDS}"]
    command += options
    output = subprocess.run(command, stdout=subprocess.PIPE, text=True, check=True).stdout
    return output.replace(",", "").split("\n\n")[1:]


def meets_minimum(section):
    return all(sample >= MIN_SAMPLE or in_full for *_, sample, in_full in read_bands(section))


def main():
    lodgings = make_list()
    with open("list.csv", "w") as file:
        file.write("size,last_year\n")
        file.writelines(f"{size},{figure}\n" for size, figure in lodgings)

    old, new, verdict = run()
    old_error, new_error = check_design(old, lodgings), check_design(new, lodgings)
    assert new_error < old_error / 2
    assert verdict.endswith("% lower.\n"), verdict

    same_old, limited, verdict = run(f"--min-sample={MIN_SAMPLE}")
    assert same_old == old
    assert meets_minimum(limited) and not meets_minimum(new)
    assert new_error < check_design(limited, lodgings) < old_error / 2
    assert verdict.endswith("% lower.\n"), verdict


main()
