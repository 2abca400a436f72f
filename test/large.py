#!/usr/bin/env python3
# Runs the built program, $PROGRAM, on an atlas-sized file, and checks the SVG that it saves: the
# count, the frame, streaks and, on the equal-area world map, the area of the land.
import json
import math
import os
import random
import re
import subprocess
import xml.etree.ElementTree as tree

CAP_RADIUS = math.radians(25)
random.seed(1)


def anywhere():
    return [random.uniform(-180, 180), math.degrees(math.asin(random.uniform(-1, 1)))]


def circle(lon, lat, corners):
    """Returns a ring that's CAP_RADIUS from a place."""
    sine, cosine = math.sin(math.radians(lat)), math.cos(math.radians(lat))
    ring = []
    for corner in range(corners):
        bearing = math.tau * corner / corners
        height = sine * math.cos(CAP_RADIUS) + cosine * math.sin(CAP_RADIUS) * math.cos(bearing)
        east = math.atan2(
            math.sin(bearing) * math.sin(CAP_RADIUS) * cosine, math.cos(CAP_RADIUS) - sine * height
        )
        ring.append([(lon + math.degrees(east) + 180) % 360 - 180, math.degrees(math.asin(height))])
    return ring + ring[:1]


def runs_of(path):
    for run in path.get("d").split("M")[1:]:
        yield [(int(x), int(y)) for x, y in re.findall(r"(\d+) (\d+)", run)]


def area_of(path):
    pairs = (pair for ring in runs_of(path) for pair in zip(ring, ring[1:] + ring[:1]))
    return abs(sum((a[0] + b[0]) * (b[1] - a[1]) for a, b in pairs)) / 2


def run_on_atlas(*options):
    command = [os.environ["PROGRAM"], "atlas.json", *options, "-o", "map.svg"]
    return subprocess.run(command, capture_output=True, text=True)


def check(keep, region, *options):
    finished = run_on_atlas("-k", keep, "-r", region, *options)
    report = finished.stderr
    assert finished.returncode == 0, report
    counts = re.search(r"(\S+) drawn whole, (\S+) clipped, (\S+) out of view", report).groups()
    whole, clipped, out_of_view = (int(count.replace(",", "")) for count in counts)
    assert whole + clipped + out_of_view == len(features), report

    parts = {part.get("id"): part for part in tree.parse("map.svg").getroot()}
    left, top, width, height = (int(parts["frame"].get(key)) for key in ["x", "y", "width", "height"])
    drawn = {"whole": set(), "clipped": set()}
    for layer in ["land", "coasts", "routes", "places"]:
        for path in parts[layer]:
            drawn[path.get("class")].add(path.get("data-feature"))
            for run in runs_of(path):
                assert all(0 <= x - left <= width and 0 <= y - top <= height for x, y in run)
                assert layer == "land" or all(math.dist(a, b) < 502 for a, b in zip(run, run[1:]))
    assert (len(drawn["whole"]), len(drawn["clipped"])) == (whole, clipped), report
    assert not drawn["whole"] & drawn["clipped"]
    assert len(parts["ellipses"]) > 0 and len(parts["grid-labels"]) > 0
    return parts


def check_groups(entries, *options):
    finished = run_on_atlas("-k", "area", *options)
    assert finished.returncode == 0, finished.stderr[-500:]
    lines = re.findall(r"(\S+) drawn whole, (\S+) clipped, (\S+) out of view", finished.stderr)
    totals, *groups = ([int(count.replace(",", "")) for count in line] for line in lines)
    assert [sum(column) for column in zip(*groups)] == totals and sum(totals) == len(features)
    (key,) = (part for part in tree.parse("map.svg").getroot() if part.get("id") == "key")
    assert len(key) == 1 + entries, len(key)
    return groups


# Continents on the date line, around each pole, and in the clear.
centers = [(180, 0), (170, 80), (-30, -75), (10, 30)]
shapes = [("Polygon", [circle(lon, lat, 125_000)]) for lon, lat in centers]
shapes += [("LineString", [anywhere(), anywhere()]) for _ in range(2_000)]
shapes += [("Point", anywhere()) for _ in range(50_000)]
features = [
    {
        "type": "Feature",
        "properties": {"name": f"No. {i}", "zone": i % 9 if i % 9 < 8 else None},
        "geometry": {"type": kind, "coordinates": at},
    }
    for i, (kind, at) in enumerate(shapes)
]
with open("atlas.json", "w") as file:
    file.write(json.dumps({"type": "FeatureCollection", "features": features}))

world = check("area", "world")
assert len(world["land"]) == len(centers)
for continent in world["land"]:
    share = area_of(continent) / area_of(world["globe"])
    assert math.isclose(share, (1 - math.cos(CAP_RADIUS)) / 2, rel_tol=0.002), share

check("shape", "90,-90,-90,90")
check("area", "120,30,-120,75")
check("shape", "179.99,24.99,-179.99,25.01")

# Maps that the automatic choice never makes: cones that go right round, and a cylinder by a pole.
check("area", "-180,0,180,84", "--projection", "albers")
check("shape", "-180,-84,180,0", "--projection", "lambert-conic")
check("shape", "100,60,-100,90", "--projection", "mercator")

assert len(check_groups(9, "-r", "world", "--by", "zone")) == 9
assert len(check_groups(8, "-r", "world", "--by", "zone", "--breaks", "1,2,3,4,5,6")) == 8

# Any number of groups may be out of view. Only the first continent is in this region.
assert len(check_groups(1, "-r", "179.99,0,180,0.01", "--by", "name")) == len(features)
crowded = run_on_atlas("-k", "area", "--by", "name")
assert crowded.returncode == 2 and "too many groups" in crowded.stderr

# One grouped feature that keeps coming back to the same 3 mm of the page, in 200,000 parts.
scribble = [[[random.uniform(0, 5), random.uniform(0, 5)] for _ in range(3)] for _ in range(200_000)]
geometry = {"type": "MultiLineString", "coordinates": scribble}
features = [{"type": "Feature", "properties": {"zone": 1}, "geometry": geometry}]
with open("atlas.json", "w") as file:
    file.write(json.dumps({"type": "FeatureCollection", "features": features}))
assert check_groups(1, "-r", "world", "--by", "zone") == [[1, 0, 0]]
