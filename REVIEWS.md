# Reviews
Bugs 1 to 3 of each review below have since been fixed. The other findings stand.

## 2027-01-09, at 2a44f21
Three bugs that matter, and a small one. All were seen in the built program. Each example runs in a new folder that holds src/a.c.

### Bugs, worst first

**1. With a folder marked as source, a build that makes a temporary file there never slows down.**

    echo '#define V 1' > src/version.h; mkdir .hush
    hush mark source /src/
    hush mark generated /src/version.h
    hush watch -r out sh -c 'sed -i "s/V .*/V 1/" src/version.h; cp src/a.c out'

- Right: left alone, the builds slow down (rule 10). README.md allows "ten more builds at full speed", and the one file that the build keeps is marked as it advises.
- Seen: 197 builds in 60 s, with no slowing, each like `build 196 was useless (4ms) after src/sedRI3RpR, src/version.h; while it ran: src/sed6iT8Sm, src/version.h`. With no marks there were 5. The same happens if the marks are made while it's watching. No pattern or `generated` mark can name sed's files alone, and the history grows all the while.

**2. `suggest` says that no safe pattern would have saved three builds, when one would.** Watch with `hush watch -r out cp src/a.c out`, having made the folders first. Write to the files of one line at a time, and let each build end:

    test/out/unit.log
    test/out/e2e.log
    logs/dev.log
    test/out/last.xml coverage/lcov.info
    test/out/last.xml .cache/index.db
    test/out/last.xml .notes.swp

- Right: it proposes `*.log`. All that it covers is harmless, `hush replay '*.log'` says `Would have saved 3 builds (6ms) of 7 recorded.`, and `hush try` accepts it with no warning. At the least, it doesn't deny that there's such a pattern.
- Seen: `Nothing to propose: no safe pattern would have saved 3 more of the 7 builds recorded.`
- It can miss far more. In a written history, packages/p0/package.json and packages/p*N*/test/t.js, for *N* from 0 to 49, each change the result alone. Then 1,100 useless builds each follow all fifty packages/p*N*/test/last.json, and 20 more each follow one swap file at the top. `replay '*.swp'` saves those 20, and `suggest` has "Nothing to propose".

**3. A log in the project that's written through a slow pipe keeps builds going at full speed.**

    hush watch -r out sh -c 'cp src/a.c out; seq 300' 2>&1 |
      while read -r l; do echo "$(date +%T) $l"; done > build.log

- Right: the builds slow down. NOTES.md says that hush's report counts among the echoes if it's "redirected or piped to a file in the project", even if "the build prints to it too". README.md excepts only a server that the build leaves running, and there's none here.
- Seen: 151 builds in 60 s, with no slowing, each `after build.log; while it ran: build.log`. With `seq 5` there were 5. It stops once `*.log` has passed a trial.

**4. A damaged setup is replaced without a word, if no build has succeeded yet.** Nothing of value is lost.

    mkdir .hush; echo '{"comm' > .hush/setup.json; hush watch -r out cp src/a.c out

- Right: NOTES.md says that a damaged file in .hush "is reported, and never replaced unasked", except for a history's torn last line.
- Seen: the watcher starts, says nothing of it, and writes the file again.

### For the owner to decide
The documents name or imply these gaps. Each was tried, and could hurt a user.

- **A source that changed the result can be proposed.** Make three edits to comments in src/a.c, and then a real one along with a new notes.txt. notes.txt is the only suspect, src/a.c is harmless, and `/src/` is proposed with no warning.
- **An ignored file that matters can stay ignored.** After `/data/` passed a trial, a real edit to data/x left the result stale. It was built with the next edit to src/a.c, which took the blame, twice over.
- **`mark source '*.c'` can get a grammar proposed.** Where the build writes src/parser.c, `/grammar/` was proposed though it had set off a changed result. That build is listed only as "not shown to be useless". The mark came before any build had written the file, so there was no `careful` line.
- **An edit through a link to a file outside the project is never built,** even if the link is marked as source, and nothing warns of it. A swap file then set off the next build, and became important.
- **A blind link is only warned of by the watcher.** With out/bin leading outside, three real edits were useless, and `suggest` proposed `/src/` without mentioning the link.
- **A build that's killed leaves the result stale** until the next change.
- **Two watchers, one inside the other's project, can keep each other at full speed.** The outer build wrote a file in sub/, and the inner one's result and sub/.hush set it off again: 66 builds in 30 s.
- **Strikes outlast a history that's cut short.** After `strike 3` and cutting the history to one line, `unstrike 3` is refused, and the next build 3 is born struck.
- **An old tool's file blocks `suggest --last`,** even once it's deleted (the open question in NOTES.md). Striking all the old builds is a costly way round: with 3,000 of 3,200 struck, `suggest` took 3.7 s and about 1 GB, against 0.04 s before.

### What else was tried, and held
- 2,000 drawn histories with failures, strikes, marks, trials and `--last`, against a separate replay. The savings of `suggest` and `replay` agreed with it, each proposal was needed three times, and taking marks and strikes back restored the verdicts.
- Odd and huge values of `--last`, and the option on other commands.
- The build's arguments and environment, `nohup`, a server left running, and make, cc, vim and git.
- Results outside the project, removed and made again, or behind a link that's repointed. A .hush that's a link to a folder outside the project, or is removed in use. A project that's moved.
- Builds that write, move or remove up to 130,000 paths, folders swapped for links and files at speed, named pipes, and paths of 6,000 bytes.
- A history of 112 MB and a tree of 240,000 files, on which `suggest` took under 2 s.

Not tried: a power cut, a failing disk, or files that hush may not read.

## 2027-01-09, second review, at c2e3ff5
This looks where the first review didn't. The code is the same, so that one's bugs still stand, and aren't repeated. There are three more that matter, and a small one. All were seen in the built program. Each example runs in a new folder that holds src/a.c, with the watcher in the background and its output outside the project.

### Bugs, worst first

**1. A source that a result links to can be called harmless and be proposed, though every edit to it changed the result.** It takes a save just after a build's command has ended, and results that take a while to read: about 1.3 s here.

    mkdir web out; echo 0 > web/index.html
    ln -s ../web/index.html out/index.html; truncate -s 1G out/assets.bin
    hush watch -r out cp src/a.c out/ & sleep 4
    for i in 1 2 3; do echo > .x$i.swp; sleep 0.5; echo $i > web/index.html; sleep 5; done

- Right: web/index.html is important or a suspect, and `/web/` isn't proposed. A link inside a result counts "by its file if both are in the project" (NOTES.md), so those edits are all that changed the result. Without assets.bin, the same steps give `changed the result … after web/index.html` three times, and `*.swp` is proposed.
- Seen: `build 2 changed the result after .x1.swp`, and then `build 3 was useless after web/index.html`, and so on. `paths` calls each swap file important, and web/index.html `harmless (3 useless builds)`. `suggest` proposes `/web/`, and `try` accepts it with no warning.

**2. If .hush is a link to a folder outside the project, a running watcher misses `drop` and `mark`, and leaves a source's edit unbuilt.**

    mkdir ../state data; ln -s ../state .hush; echo 0 > data/x
    hush watch -r out sh -c 'cat src/a.c data/x > out' & sleep 1
    hush try --builds 1 /data/; touch data/x; sleep 1
    hush drop /data/; hush mark source /data/; sleep 1
    echo 1 > data/x

- Right: the edit is built (rules 5, 6 and 12), as it is when .hush is a plain folder. README.md says that a running watcher takes up marks "at once". Or else such a .hush is refused.
- Seen: both commands succeed, and `status` says `No patterns are being tried.` Ten seconds later there has been no build, and out is stale. Nothing warns of it. The same happens with `drop` alone.

**3. If .hush is a link to a folder inside the project, builds run at full speed for ever.**

    git init -q; mkdir .git/hush; ln -s .git/hush .hush
    hush watch -r out cp src/a.c out

- Right: one build, since nothing changes. NOTES.md says that .hush isn't watched. At the least the builds slow down, or such a .hush is refused.
- Seen: 99 builds in 30 s, with no slowing, each `was useless … after .git/hush/history.jsonl`. Each adds to the history.

**4. A result whose name isn't UTF-8 is watched.** Few users will meet this.

    name=$(printf 'caf\351'); hush watch -r "$name" cp src/a.c "$name"

- Right: one build for each edit, as "results aren't watched" (README.md).
- Seen: each build sets off another, as an echo. The result itself is listed as harmless, and src/a.c, the only file edited, is just a suspect.

### For the owner to decide
The documents name or imply these gaps, apart from the last two. Each was tried, and could hurt a user.

- **An edit that's made while the build is broken never counts against its file.** Make three edits to comments in lib/b.c. Break src/a.c, make a real edit to lib/b.c, and put src/a.c back as it was. The result differs from the last good one, yet lib/b.c stays harmless and `/lib/` is proposed. The only hint is one build "not shown to be useless".
- **Adding a result with `--same-build` keeps the verdicts that its absence caused.** README.md advises that option when you add one. `/web/` had passed a trial while ../site wasn't named. Once it was named, `/web/` was still ignored, and an edit left ../site stale with no warning.
- **Emacs's lock files vouch for the sources beside them.** After lib/.#x.c, lib/.#y.c and lib/.#z.c came and went, `/lib/` was proposed, with four untouched .c files that "look harmless", though src/a.c was important. `try` gave no `careful` line.
- **The first save of a file can wait up to an hour.** With a build that writes a stamp file in the project, a first save of src/b.c during build 5 waited 65 s, and the watcher didn't say that it was waiting.
- **Saves earn builds at full speed, and that never expires.** After 40 saves of src/a.c, a step that rewrites it was added to the build, as a formatter would be. About 400 builds followed with no edit.
- **A result that something else writes in blames the next change, and a strike doesn't clear it.** After a write to out/run.log, the next swap file became important. Striking that build made it and the following swap file suspects.
- **`ignored` prints a pattern that covers a source.** After `/v/` had passed, `mark source /v/mine.c` left it in the list. hush would build that file's edits, but another watcher wouldn't.
- **A folder that hush may enter but not list is passed over without a word.** With src at mode 311, an edit to src/a.c started no build, and the next swap file became important.
- **The same results in another order are refused** as "other results": `-r o1 -r o2`, and then `-r o2 -r o1`.

### What else was tried, and held
- Results spelled as `out/.`, `./out/`, `out//`, `../p/out` and `src/../out`, or with brackets, a tab or a backslash. Folders moved into and out of a result.
- Links in a result to files with odd names, to a named pipe and to a name that's too long. Proposals for folders with quotes, spaces, `#`, `!` or `-` in their names, pasted into a shell.
- Ctrl-C in a terminal, SIGQUIT and SIGKILL during a build, which left nothing running. The build's signals, limits and open files.
- The order of writes and syncs, by strace: the history and its folder are synced before a build is reported.
- An unreadable folder, result and history, and a folder that becomes readable.
- Builds that end by moving in up to 88,000 paths still slowed down. Constant changes in an ignored folder started no builds, and 300,000 of them cost the watcher 2 s and 63 MB.
- Forty runs each of `try`, `mark`, `strike` and `suggest` at once, beside a watcher.
- Many trials on the history of test/large.py: `status` took 1.3 s with 100, and 4.6 s with 200.

Not tried: a real power cut, a full or failing disk, running out of inotify watches, or a network file system.
