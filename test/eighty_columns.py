#!/usr/bin/env python3
# Runs the built program on 80 columns with 8 planted groups, and reads its picture as XML.
# Then thins them, and checks the choice against scores that are worked out here, with and
# without --keep.
import itertools
import math
import os
import random
import subprocess
import xml.etree.ElementTree as xml

ROWS = 20_000
SVG = "{http://www.w3.org/2000/svg}"

rng = random.Random(1)
stories = [[rng.gauss(0, 1) for _ in range(ROWS)] for _ in range(8)]
table = {}
for at in range(80):
    sign, story = rng.choice([1, -1]), stories[at % 8]
    table[f"story{at % 8}_{at}"] = [
        None if rng.random() < 0.1 else round(1e6 + sign * value + rng.gauss(0, 0.6), 3)
        for value in story
    ]

with open("table.csv", "w") as file:
    print(",".join(table), file=file)
    for row in zip(*table.values()):
        print(",".join("" if value is None else str(value) for value in row), file=file)


def pearson(points):
    mean_x = math.fsum(x for x, _ in points) / len(points)
    mean_y = math.fsum(y for _, y in points) / len(points)
    xy = math.fsum((x - mean_x) * (y - mean_y) for x, y in points)
    xx = math.fsum((x - mean_x) ** 2 for x, _ in points)
    yy = math.fsum((y - mean_y) ** 2 for _, y in points)
    return xy / math.sqrt(xx * yy)


def draw(method):
    command = [os.environ["PROGRAM"], "table.csv", "--method", method, "-o", "map.svg"]
    subprocess.run(command, check=True)
    return {group.get("id"): list(group) for group in xml.parse("map.svg").iter(SVG + "g")}


for method in ["spearman", "pearson"]:
    parts = draw(method)
    names = [label.text for label in parts["row-names"]]
    assert sorted(names) == sorted(table)
    assert names == [label.text for label in parts["column-names"]]
    assert len(parts["cells"]) == 80 * 80
    assert len(parts["tree"]) == 79
    assert len(parts["blocks"]) == 8
    for block in parts["blocks"]:
        top, size = float(block.get("y")), float(block.get("height"))
        inside = [each.text for each in parts["row-names"] if top < float(each.get("y")) < top + size]
        assert len(inside) == 10 and len({name.split("_")[0] for name in inside}) == 1, inside

# The last picture has Pearson's scores.
for at in rng.sample(range(80 * 80), 40):
    a, b = names[at // 80], names[at % 80]
    points = [point for point in zip(table[a], table[b]) if None not in point]
    score = f"{pearson(points):.2f}".replace("-0.00", "0.00").replace("-", "−")
    tooltip = parts["cells"][at].find(SVG + "title").text
    assert tooltip == f"{a} × {b}: {score} from {len(points):,} shared rows", tooltip


def thinned(*options):
    command = [os.environ["PROGRAM"], "table.csv", "--thin", "0.7", *options]
    return subprocess.run(command, check=True, capture_output=True).stdout.decode()


def shared(a, b):
    return [point for point in zip(table[a], table[b]) if None not in point]


lines = [line.split("\t") for line in thinned("--list").splitlines()]
assert [fields[1] for fields in lines] == names
kept = [fields[1] for fields in lines if fields[2:] == ["keep", "-", "-", "-"]]
assert len(kept) == 8
for a, b in itertools.combinations(kept, 2):
    assert abs(pearson(shared(a, b))) < 0.7
for _, name, fate, stand_in, score, rows in lines:
    if name not in kept:
        points = shared(name, stand_in)
        assert fate == "drop" and stand_in in kept and abs(pearson(points)) >= 0.7
        assert (score, rows) == (f"{pearson(points):.2f}", str(len(points)))

parts = {group.get("id"): list(group) for group in xml.fromstring(thinned()).iter(SVG + "g")}
for side in ["row-names", "column-names"]:
    assert [label.text for label in parts[side] if label.get("font-weight") == "bold"] == kept
assert len(parts["stand-ins"]) == 72

with open("table.csv") as file:
    rows = [line.split(",") for line in file.read().splitlines()]
staying = [at for at, name in enumerate(rows[0]) if name in kept]
assert thinned("--table") == "".join(",".join(row[at] for at in staying) + "\n" for row in rows)

# One column of each story is named, in place of the one that was picked.
named = list({name.split("_")[0]: name for name in names if name not in kept}.values())
keeping = [word for name in named for word in ["--keep", name]]
relisted = [line.split("\t") for line in thinned("--list", *keeping).splitlines()]
assert [fields[:2] for fields in relisted] == [fields[:2] for fields in lines]
assert [fields[1] for fields in relisted if fields[2] == "keep"] == named
for _, name, _, stand_in, _, _ in relisted:
    if name not in named:
        assert stand_in in named and abs(pearson(shared(name, stand_in))) >= 0.7

# The cut's label gives the groups that were drawn.
label = parts["cut"][1].text.removeprefix("cut at ")
assert [line.split("\t") for line in thinned("--list", "--cut", label).splitlines()] == lines

# A copy of six values is dropped with a warning, and the 72 well-matched columns get none.
with open("patchy.csv", "w") as file:
    filled = [at for at, row in enumerate(rows) if at > 0 and row[0]][:6]
    for at, row in enumerate(rows):
        print(*row, "patchy" if at == 0 else row[0] if at in filled else "", sep=",", file=file)
command = [os.environ["PROGRAM"], "patchy.csv", "--thin", "0.7", "--table"]
result = subprocess.run(command, check=True, capture_output=True, text=True)
[warning] = result.stderr.splitlines()
assert warning.startswith('corrmap: column "patchy" is dropped for'), warning
assert "patchy" not in result.stdout
