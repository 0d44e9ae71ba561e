#!/usr/bin/env python3
# Runs the built program on 80 columns with 8 planted groups, and reads its picture as XML.
import math
import os
import random
import subprocess
import xml.etree.ElementTree as xml

ROWS = 20_000
SVG = "{http://www.w3.org/2000/svg}"

rng = random.Random(1)
stories = [[rng.gauss(0, 1) for _ in range(ROWS)] for _ in range(8)]
table = {}
for at in range(80):
    sign, story = rng.choice([1, -1]), stories[at % 8]
    table[f"story{at % 8}_{at}"] = [
        None if rng.random() < 0.1 else round(1e6 + sign * value + rng.gauss(0, 0.6), 3)
        for value in story
    ]

with open("table.csv", "w") as file:
    print(",".join(table), file=file)
    for row in zip(*table.values()):
        print(",".join("" if value is None else str(value) for value in row), file=file)


def pearson(points):
    mean_x = math.fsum(x for x, _ in points) / len(points)
    mean_y = math.fsum(y for _, y in points) / len(points)
    xy = math.fsum((x - mean_x) * (y - mean_y) for x, y in points)
    xx = math.fsum((x - mean_x) ** 2 for x, _ in points)
    yy = math.fsum((y - mean_y) ** 2 for _, y in points)
    return xy / math.sqrt(xx * yy)


def draw(method):
    command = [os.environ["PROGRAM"], "table.csv", "--method", method, "-o", "map.svg"]
    subprocess.run(command, check=True)
    return {group.get("id"): list(group) for group in xml.parse("map.svg").iter(SVG + "g")}


for method in ["spearman", "pearson"]:
    parts = draw(method)
    names = [label.text for label in parts["row-names"]]
    assert sorted(names) == sorted(table)
    assert names == [label.text for label in parts["column-names"]]
    assert len(parts["cells"]) == 80 * 80
    assert len(parts["tree"]) == 79
    assert len(parts["blocks"]) == 8
    for block in parts["blocks"]:
        top, size = float(block.get("y")), float(block.get("height"))
        inside = [each.text for each in parts["row-names"] if top < float(each.get("y")) < top + size]
        assert len(inside) == 10 and len({name.split("_")[0] for name in inside}) == 1, inside

# The last picture has Pearson's scores.
for at in rng.sample(range(80 * 80), 40):
    a, b = names[at // 80], names[at % 80]
    points = [point for point in zip(table[a], table[b]) if None not in point]
    score = f"{pearson(points):.2f}".replace("-0.00", "0.00").replace("-", "−")
    tooltip = parts["cells"][at].find(SVG + "title").text
    assert tooltip == f"{a} × {b}: {score} from {len(points):,} shared rows", tooltip
