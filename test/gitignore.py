#!/usr/bin/env python3
# Checks that each pattern means to the built program, $PROGRAM, just what it does to git, on every
# short path that's made of a few awkward names. It runs in an empty folder.
import itertools
import json
import os
import re
import shutil
import subprocess
import sys

NAMES = ["cache", "mycache", "cache2", "a.c", "a.c~", "A.C", ".log", "b.log", "b.log.1", "é x"]
FOLDERS = [f"{name}/" for name in NAMES] + ["cache/cache/", "cache/b.log/", "é x/a.c/"]
SUFFIXES = [".c", "~", ".log", ".log.1", "cache", " x"]

if not shutil.which("git"):
    with open(os.environ["SKIP_FILE"], "w") as file:
        file.write("git isn't installed")
    sys.exit()

paths = [
    "/".join(names) + end
    for depth in (1, 2, 3)
    for names in itertools.product(NAMES, repeat=depth)
    for end in ("", "/")
]
patterns = (
    [f"/{folder}" for folder in FOLDERS]
    + [f"/{folder[:-1]}" for folder in FOLDERS]
    + [f"{name}/" for name in NAMES]
    + [f"*{suffix}" for suffix in SUFFIXES]
    + [f"/{folder}**/*{suffix}" for folder in ["cache/", "b.log/", "cache/a.c/"] for suffix in SUFFIXES]
)

# Each path has a useless build of its own, so a replay lists the paths that a pattern covers.
os.mkdir(".hush")
with open(".hush/history.jsonl", "w") as file:
    for changes in [[]] + [[path] for path in paths]:
        build = {
            "started": "2027-01-01T00:00:00Z",
            "milliseconds": 1,
            "changes": changes,
            "outcome": {"succeeded": "v1"},
        }
        file.write(json.dumps(build) + "\n")


def run(command, input=None):
    # The user's own settings for git are left out.
    env = {"PATH": os.environ["PATH"], "GIT_CONFIG_NOSYSTEM": "1"}
    return subprocess.run(
        command, input=input, env=env, check=True, stdout=subprocess.PIPE, encoding="utf-8"
    ).stdout


run(["git", "-c", "init.defaultBranch=main", "init", "--template="])
for pattern in patterns:
    with open(".gitignore", "w", encoding="utf-8") as file:
        file.write(pattern + "\n")
    ignored = run(["git", "check-ignore", "--stdin", "-z"], "\0".join(paths)).split("\0")[:-1]
    replay = run([os.environ["PROGRAM"], "replay", pattern])
    covered = re.findall(r"was useless \(1ms\) after (.*)", replay)
    assert covered == ignored, (pattern, sorted(set(covered) ^ set(ignored))[:10])
