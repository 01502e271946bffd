#!/usr/bin/env python3
"""Draws from a very large list with the built program, and repeats the draw as an auditor would.

Text here is Latin-1, so that each character stands for one byte.
"""
import hashlib
import os
import random
import re
import subprocess

BUDGET, SEED = 9000, "a\xf1o 2027"
HEADER = ["note \xe9", "name", "size", "last_year"]
NOTES = ["", " Quay 2 ", "a,b", 'the "old" mill', "gate\r\ncode", "Ni\xc3\xb1a", "\xef\xbb\xbf", "\xff"]
BAND_LINE = re.compile(r"^ *\d+  (?:up to |\d+ to )?(\d+) +\d+ +(\d+)(?:  all)?$", re.MULTILINE)


def make_list(rng):
    for at in range(200_000):
        size = min(3000, 1 + int(rng.lognormvariate(2.5, 1.3)))
        figure = rng.choice(["", " "]) if at % 50 == 0 else str(size * rng.randint(80, 300))
        yield [rng.choice(NOTES), f" Caf{chr(128 + at % 128)} {at // 128}\t", str(size), figure]


def as_csv(rows):
    def written(cell):
        return '"' + cell.replace('"', '""') + '"' if re.search('[,"\r\n]', cell) else cell

    return "".join(",".join(map(written, row)) + "\n" for row in rows).encode("latin-1")


def run(rows, *options):
    with open("list.csv", "wb") as file:
        file.write(as_csv([HEADER, *rows]))
    command = [os.environ["PROGRAM"], "list.csv", f"--budget={BUDGET}", "--bands=8", *options]
    return subprocess.run(command, stdout=subprocess.PIPE, check=True).stdout


def check_filled(report, rows):
    """Apart from its first two lines, the report is the one for a list that was filled by hand."""
    given = [row for row in rows if row[3].strip()]
    total = sum(int(row[3]) for row in given)
    rate = total / sum(int(row[2]) for row in given)
    filled = [[*row[:3], row[3].strip() or str(int(row[2]) * rate)] for row in rows]
    first, second, *rest = report.splitlines()
    assert first.endswith(f"total was {total:,}."), first
    assert second == (
        f"Filled in {len(rows) - len(given):,} blank figures from sizes, "
        f"which makes the total {sum(float(row[3]) for row in filled):,.0f}."
    ), second
    assert rest == run(filled).decode().splitlines()[1:]


def lot(row):
    return hashlib.sha256((SEED + ":" + row[1].strip(" \t")).encode("latin-1")).digest()


def draw_for(report, rows):
    yield [*HEADER, "draw_band", "draw_rank", "draw_status", "draw_weight"]
    smallest = 0
    for band, match in enumerate(BAND_LINE.finditer(report.replace(",", "").split("\n\n")[2]), 1):
        largest, sample = map(int, match.groups())
        members = sorted((row for row in rows if smallest <= int(row[2]) <= largest), key=lot)
        whole, millionths = divmod((2_000_000 * len(members) + sample) // (2 * sample), 1_000_000)
        for rank, row in enumerate(members, 1):
            status = ["survey", f"{whole}.{millionths:06}"] if rank <= sample else ["reserve", ""]
            yield [*row, str(band), str(rank), *status]
        smallest = largest + 1


def main():
    rng = random.Random(1)
    rows = list(make_list(rng))
    report = run(rows, "--fill-blanks").decode()
    check_filled(report, rows)

    expected = list(draw_for(report, rows))
    assert len(expected) == 1 + len(rows)
    assert sum(row[-2] == "survey" for row in expected) == BUDGET
    rng.shuffle(rows)
    assert run(rows, "--fill-blanks", "--draw", SEED.encode("latin-1")) == as_csv(expected)


main()
