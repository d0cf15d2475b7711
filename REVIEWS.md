# Reviews

## 2027-01-09, at 2a44f21
Three bugs that matter, and a small one. All were seen in the built program. Each example runs in a new folder that holds src/a.c.

### Bugs, worst first

**1. With a folder marked as source, a build that makes a temporary file there never slows down.**

    echo '#define V 1' > src/version.h; mkdir .hush
    hush mark source /src/
    hush mark generated /src/version.h
    hush watch -r out sh -c 'sed -i "s/V .*/V 1/" src/version.h; cp src/a.c out'

- Right: left alone, the builds slow down (rule 10). README.md allows "ten more builds at full speed", and the one file that the build keeps is marked as it advises.
- Seen: 197 builds in 60 s, with no slowing, each like `build 196 was useless (4ms) after src/sedRI3RpR, src/version.h; while it ran: src/sed6iT8Sm, src/version.h`. With no marks there were 5. The same happens if the marks are made while it's watching. No pattern or `generated` mark can name sed's files alone, and the history grows all the while.

**2. `suggest` says that no safe pattern would have saved three builds, when one would.** Watch with `hush watch -r out cp src/a.c out`, having made the folders first. Write to the files of one line at a time, and let each build end:

    test/out/unit.log
    test/out/e2e.log
    logs/dev.log
    test/out/last.xml coverage/lcov.info
    test/out/last.xml .cache/index.db
    test/out/last.xml .notes.swp

- Right: it proposes `*.log`. All that it covers is harmless, `hush replay '*.log'` says `Would have saved 3 builds (6ms) of 7 recorded.`, and `hush try` accepts it with no warning. At the least, it doesn't deny that there's such a pattern.
- Seen: `Nothing to propose: no safe pattern would have saved 3 more of the 7 builds recorded.`
- It can miss far more. In a written history, packages/p0/package.json and packages/p*N*/test/t.js, for *N* from 0 to 49, each change the result alone. Then 1,100 useless builds each follow all fifty packages/p*N*/test/last.json, and 20 more each follow one swap file at the top. `replay '*.swp'` saves those 20, and `suggest` has "Nothing to propose".

**3. A log in the project that's written through a slow pipe keeps builds going at full speed.**

    hush watch -r out sh -c 'cp src/a.c out; seq 300' 2>&1 |
      while read -r l; do echo "$(date +%T) $l"; done > build.log

- Right: the builds slow down. NOTES.md says that hush's report counts among the echoes if it's "redirected or piped to a file in the project", even if "the build prints to it too". README.md excepts only a server that the build leaves running, and there's none here.
- Seen: 151 builds in 60 s, with no slowing, each `after build.log; while it ran: build.log`. With `seq 5` there were 5. It stops once `*.log` has passed a trial.

**4. A damaged setup is replaced without a word, if no build has succeeded yet.** Nothing of value is lost.

    mkdir .hush; echo '{"comm' > .hush/setup.json; hush watch -r out cp src/a.c out

- Right: NOTES.md says that a damaged file in .hush "is reported, and never replaced unasked", except for a history's torn last line.
- Seen: the watcher starts, says nothing of it, and writes the file again.

### For the owner to decide
The documents name or imply these gaps. Each was tried, and could hurt a user.

- **A source that changed the result can be proposed.** Make three edits to comments in src/a.c, and then a real one along with a new notes.txt. notes.txt is the only suspect, src/a.c is harmless, and `/src/` is proposed with no warning.
- **An ignored file that matters can stay ignored.** After `/data/` passed a trial, a real edit to data/x left the result stale. It was built with the next edit to src/a.c, which took the blame, twice over.
- **`mark source '*.c'` can get a grammar proposed.** Where the build writes src/parser.c, `/grammar/` was proposed though it had set off a changed result. That build is listed only as "not shown to be useless". The mark came before any build had written the file, so there was no `careful` line.
- **An edit through a link to a file outside the project is never built,** even if the link is marked as source, and nothing warns of it. A swap file then set off the next build, and became important.
- **A blind link is only warned of by the watcher.** With out/bin leading outside, three real edits were useless, and `suggest` proposed `/src/` without mentioning the link.
- **A build that's killed leaves the result stale** until the next change.
- **Two watchers, one inside the other's project, can keep each other at full speed.** The outer build wrote a file in sub/, and the inner one's result and sub/.hush set it off again: 66 builds in 30 s.
- **Strikes outlast a history that's cut short.** After `strike 3` and cutting the history to one line, `unstrike 3` is refused, and the next build 3 is born struck.
- **An old tool's file blocks `suggest --last`,** even once it's deleted (the open question in NOTES.md). Striking all the old builds is a costly way round: with 3,000 of 3,200 struck, `suggest` took 3.7 s and about 1 GB, against 0.04 s before.

### What else was tried, and held
- 2,000 drawn histories with failures, strikes, marks, trials and `--last`, against a separate replay. The savings of `suggest` and `replay` agreed with it, each proposal was needed three times, and taking marks and strikes back restored the verdicts.
- Odd and huge values of `--last`, and the option on other commands.
- The build's arguments and environment, `nohup`, a server left running, and make, cc, vim and git.
- Results outside the project, removed and made again, or behind a link that's repointed. A .hush that's a link to a folder outside the project, or is removed in use. A project that's moved.
- Builds that write, move or remove up to 130,000 paths, folders swapped for links and files at speed, named pipes, and paths of 6,000 bytes.
- A history of 112 MB and a tree of 240,000 files, on which `suggest` took under 2 s.

Not tried: a power cut, a failing disk, or files that hush may not read.
