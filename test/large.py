#!/usr/bin/env python3
# Runs each command of the built program, $PROGRAM, on years of history and a large tree, and checks
# the savings against a replay of its own. It runs in an empty folder.
import json
import os
import random
import re
import subprocess
import time

BUILDS = 50_000
FOLDERS = 500
FILES_PER_FOLDER = 40


def hush(*arguments):
    began = time.monotonic()
    output = subprocess.run(
        [os.environ["PROGRAM"], *arguments], check=True, stdout=subprocess.PIPE, text=True
    ).stdout
    print(f"{arguments[0]}: {time.monotonic() - began:.1f} s")
    return output


rng = random.Random(1)
folders = ["src/" + "".join(rng.choices("ghklmnprstuv", k=8)) for _ in range(FOLDERS)]
sources = [f"{folder}/f{n}.c" for folder in folders for n in range(FILES_PER_FOLDER)]
for folder in folders + [".hush"]:
    os.makedirs(folder)
for source in sources:
    open(source, "w").close()

builds = []
version = 0
for n in range(BUILDS):
    source = rng.choice(sources)
    swap = source + ".swp"
    cached = [f".cache/{rng.randrange(256):02x}/{n}-{i}.idx" for i in range(4)]
    roll = rng.randrange(1000)
    if roll == 0:
        changes, version = rng.sample(sources, 2000), version + 1  # a checkout
    elif roll < 400:
        changes, version = [source, swap] + cached, version + 1
    elif roll < 450:
        changes = [source, swap]  # an edit to a comment
    else:
        changes = rng.choice([[swap], cached, [f"test/run-{n}.log", "test/last.xml"]])

    outcome = {"succeeded": str(version)}
    if 0 < roll < 20:
        outcome = "failed"
    elif builds and builds[-1]["outcome"] == "failed":
        changes = [source, swap]
    builds.append({
        "started": "2027-01-01T00:00:00Z",
        "milliseconds": rng.randrange(60_000),
        "changes": changes,
        "outcome": outcome,
    })

with open(".hush/history.jsonl", "w") as file:
    file.writelines(json.dumps(build) + "\n" for build in builds)
with open(".hush/setup.json", "w") as file:
    json.dump({"command": ["make"], "results_inside": ["out"], "results_outside": []}, file)

saved = [
    at + 1
    for at, build in enumerate(builds)
    if at > 0
    and build["outcome"] != "failed"
    and build["outcome"] == builds[at - 1]["outcome"]
    and all(re.search(r"\.swp$|^\.cache/|^test/", path) for path in build["changes"])
]

advice = hush("suggest")
proposed = advice.split("\n\n")[0].splitlines()
patterns = sorted(line for line in proposed if not line.startswith(" "))
assert patterns == ["*.swp", "/.cache/", "/test/"], advice
total = re.search(r"Together they would have saved (\S+) builds \((\d+)h(\d+)m([\d.]+)(m?s)\)", advice)
count, hours, minutes, rest, unit = total.groups()
milliseconds = (int(hours) * 60 + int(minutes)) * 60_000 + round(float(rest) * (1000 if unit == "s" else 1))
assert count == f"{len(saved):,}", advice
assert milliseconds == sum(builds[number - 1]["milliseconds"] for number in saved), advice

replayed = re.findall(r"build (\d+) was useless", hush("replay", *patterns))
assert [int(number) for number in replayed] == saved

lines = hush("history").splitlines()
assert len(lines) == BUILDS

for last in (1_200, BUILDS - 1):
    assert hush("history", "--last", str(last)).splitlines() == lines[-last:]
    recent = [number for number in saved if number > BUILDS - last]
    heading, listed = hush("replay", "--last", str(last), *patterns).split("\n", 1)
    assert [int(number) for number in re.findall(r"build (\d+) was useless", listed)] == recent
    assert re.fullmatch(rf"Would have saved {len(recent):,} builds \(\S+\) of the last {last:,}\.", heading)
    assert heading.replace("Would", "Together they would") in hush("suggest", "--last", str(last))

assert len(hush("paths").splitlines()) == len({path for b in builds for path in b["changes"]})
hush("try", *patterns)
assert hush("status").count("is on trial") == 3
assert hush("suggest").startswith("Nothing to propose")
assert hush("suggest", "--last", "1200").endswith("3 more of the last 1,200 builds.\n")

# Every tenth build is struck, and so are five hundred in a row. Each folder has a mark of its own.
before = hush("paths")
struck = {*range(10, BUILDS, 10), *range(1000, 1500)}
marks = [f"/{folder}/**/*.c" for folder in folders]
hush("drop", *patterns)
hush("strike", *map(str, struck))
hush("mark", "source", *marks)
assert hush("history").count("was struck") == len(struck)
replayed = re.findall(r"build (\d+) was useless", hush("replay", "/src/", *patterns))
assert [int(number) for number in replayed] == [n for n in saved if not {n - 1, n} & struck]
assert set(re.findall(r"^(\w+) +\S+\.c \(", hush("paths"), re.MULTILINE)) == {"source"}
assert sorted(re.findall(r"'(\S+)'", hush("suggest"))) == patterns
hush("unstrike", *map(str, struck))
hush("unmark", *marks)
assert hush("paths") == before
