#!/usr/bin/env python3
# Draws tangles of links among the results, and checks the built program, $PROGRAM, against where
# the system says that they lead: all that it prints, and which files make a difference to a build.
# It runs in an empty folder.
import concurrent.futures
import json
import os
import random
import subprocess

FILES = ["project/out/a", "project/out/sub/a", "project/obj/a", "project/a", "shared/a", "other/a"]
FOLDERS = [os.path.dirname(file) for file in FILES]
NOWHERE = ["project/missing", "missing"]
LINK_NAMES = ["bin", "Lib", "sub-1", "é", os.fsdecode(b"\x80")]


def is_within(path, folder):
    return path == folder or path.startswith(folder + "/")


# Makes the tree, and returns the results, each as it's typed and as hush should show it.
def draw(rng, root):
    for file in FILES:
        os.makedirs(os.path.dirname(f"{root}/{file}"), exist_ok=True)
        open(f"{root}/{file}", "w").close()
    os.symlink("project", f"{root}/shell")  # This is $PWD.
    os.symlink("shared", f"{root}/mount")

    results = [(rng.choice(["out", "./out/", f"{root}/shell/out"]), "out")]
    homes = ["project/out", "project/out/sub", "project/obj"]
    spellings = {"project": ["project", "shell"]}
    if rng.random() < 0.5:
        name = rng.choice(["shared", "mount"])
        results.append((f"../{name}", f"../{name}"))
        homes.append("shared")
        spellings["shared"] = ["shared", name]

    links = sorted({f"{rng.choice(homes)}/{rng.choice(LINK_NAMES)}" for _ in range(rng.randint(1, 6))})
    for link in links:
        first, *rest = rng.choice(FILES + FOLDERS + NOWHERE + links).split("/")
        target = "/".join([root, rng.choice(spellings.get(first, [first])), *rest])
        if rng.random() < 0.6:
            target = os.path.relpath(target, os.path.dirname(f"{root}/{link}"))
        os.symlink(target, f"{root}/{link}")

    for link in links:
        path = f"{root}/{link}"
        can_be_named = os.path.exists(path) and os.path.realpath(path) != f"{root}/project"
        if can_be_named and link.isascii() and rng.random() < 0.25:
            results.append((os.path.relpath(path, f"{root}/project"),) * 2)
    return results


# Returns the names of the blind links, and the places whose contents count.
def expected(top, results):
    places = [os.path.realpath(os.path.join(top, typed)) for typed, _ in results]
    blind, counted = {}, list(places)
    for place, (_, shown) in zip(places, results):
        for folder, folders, files in os.walk(place):
            for link in filter(os.path.islink, (f"{folder}/{name}" for name in folders + files)):
                end = os.path.realpath(link)
                if os.path.islink(end) or any(is_within(end, each) for each in places):
                    continue  # It goes round in a circle, or leads to a result.
                leads_in = os.path.isfile(end) and not is_within(link, top)
                if os.path.isdir(end) or not is_within(end, top) or leads_in:
                    blind.setdefault(link, shown + link[len(place):])
                elif is_within(link, top):
                    counted.append(end)
    return sorted(blind.values(), key=os.fsencode), counted


# Runs a watcher until its first build is reported. Returns what it printed before, and the outcome.
def watch(root, results):
    options = [word for typed, _ in results for word in ("--result", typed)]
    with subprocess.Popen(
        [os.environ["PROGRAM"], "watch", *options, "true"],
        cwd=f"{root}/project",
        env={**os.environ, "PWD": f"{root}/shell"},
        stderr=subprocess.PIPE,
        encoding="utf-8",
    ) as watcher:
        printed = []
        while (line := watcher.stderr.readline()) and not line.startswith("hush: build "):
            printed.append(line)
        watcher.kill()
    assert " succeeded " in line, (root, printed, line)
    with open(f"{root}/project/.hush/history.jsonl") as history:
        return printed, json.loads(history.readlines()[-1])["outcome"]


def check(seed):
    root = os.path.realpath(str(seed))
    results = draw(random.Random(seed), root)
    blind, counted = expected(f"{root}/project", results)
    warnings = []
    if blind:
        first = os.fsencode(blind[0]).decode(errors="replace")
        more = f" and {len(blind) - 1} more" if len(blind) > 1 else ""
        warnings.append(
            f"hush: changes behind the link {first}{more} go unnoticed. "
            "If they matter, name it with --result\n"
        )

    printed, before = watch(root, results)
    assert printed == warnings, (seed, printed, warnings)
    for file in FILES[2:]:
        with open(f"{root}/{file}", "w") as opened:
            opened.write("changed")
        _, after = watch(root, results)
        assert (after != before) == any(is_within(f"{root}/{file}", each) for each in counted), (seed, file)
        before = after


with concurrent.futures.ThreadPoolExecutor(4) as pool:
    list(pool.map(check, range(150)))
