# Notes

## Open questions
None.

## Rules that must always hold
1. No pattern that's proposed to me, or that's in effect, covers a source in the history, or a path known to have changed a result, which README.md calls important.
2. Those patterns would never have skipped a build that changed a result, unless they leave uncovered a hand-edited path that changed while it ran.
3. A failed or interrupted build is never my evidence that a path is harmless, never counts as a saving, and never advances a trial. Rules 1 to 5 take a struck build as interrupted, and its changes are still answered for.
4. A path that only ever changed alongside important ones is never called harmless. Nor is a save that a build's results already show ever evidence that its file is harmless.
5. The savings that I'm told are exactly those of a replay of the recorded history, or with `--last N` those of `replay --last N`.
6. When `suggest` says that no safe pattern would have saved three more builds, that's true of every single pattern that it may propose.
7. Every change to a watched path gets built, even one that I make in the middle of a build, unless a pattern that I chose has passed its trial and covers it. A source's change gets built even then.
8. A prompt change never waits as an echo.
9. Left alone, a build that writes in the project while it runs always slows down in the end, whatever I've marked, unless another watcher keeps setting it off.
10. A crash or a power cut loses no build that was reported as recorded.
11. Only `hush watch` ever creates .hush, or alters the record. If I take marks and strikes back, each verdict is as if I'd never made them. A question, with `--last` or without, changes nothing that's stored and nothing that the watcher does.

## Other rules
### Watching
- Everything below the current folder is watched, .git included, apart from .hush and what README.md excepts. A result that's named through a link is still watched where it really is, unless the link is part of `$PWD`.
- If the folder is never quiet, a build starts after ten settling times.
- A change during a build doesn't stop it.
- A file that holds hush's own reports is never prompt, even if it's a source or the build prints to it too. It's found at once, for that build alone, if the report reaches it within 50 ms. To be known for the rest of the run, the last `hush: build N ` in it has to be seen with two different numbers from this run. From then on, its changes don't put off a build that's due, or start the growing waits again.
- To find the last change that was made while the results were read, the watcher writes .hush/ping and waits to hear of it. If that takes over 10 s, not every change was seen.
- A folder that's moved away is one change, which stands for all that it held. So a change to a folder that held a source is never ignored. Only the folder is recorded, so `replay` may skip that build.
- The first build after a start, and one for which the kernel lost events, is only something to compare the next with.
- `hush watch` refuses a .hush that's a link, wherever it leads, before it builds or changes anything. A running watcher exits too, if a link takes the place of .hush. The other commands follow the link.
- Only one watcher runs in a folder.
- SIGINT, SIGTERM and SIGHUP stop the build and all that it started, with 2 s to clean up. A build that ends by itself may leave a server running. It gets no input.

### Outcomes
- Results are compared by names, contents and whether they're executable, and not by times. A link inside a result counts by its text, and by its file if both are in the project. What the build prints isn't a result.
- A link that goes round in a circle, or leads to nothing inside the project, isn't blind. One that leads out of the project is, whether or not anything is there.
- hush doesn't look outside the project and the results to see where a link leads. So a link that leaves, and comes back through another link out there that isn't part of `$PWD` or of a result's name, is blind and counts only by its text.
- Blind links are only looked for when all the results are read, so not after a failed build. The warning comes just before that build's report. It gives a link's path below the project's top, or else below the result as it was typed.
- A build that exits with 0 and leaves a named result missing has failed.
- A build is interrupted if it's killed, can't start or has results that can't be read. Its changes pass to the next. If a watcher's first build can't start, the watcher exits.
- Breaking the build and mending it both change the result. A failure after a failure proves nothing.
- A path that changed during a build is only cleared by the next one if both were useless. So object files that only real builds write are never proposed. Name them as results, or try a pattern of your own.

### Verdicts and proposals
- The likeliest causes of a changed result are its suspects. They're its important paths. With none, they're those that are neither cleared nor look harmless. With none of those, they're those whose suffix has most often come with a changed result.
- A suspect or a source among a useless build's changes doesn't keep the others from being harmless.
- The changes that "set a build off" are all that `hush history` lists after "after". That includes ignored changes, an interrupted build's, and what changed during the build before. So a generated file is firm for the build that follows its writing, though it's an echo there.
- In choosing suspects, any useless build clears a path that isn't a source, even one that an important path also led to. That alone doesn't make the path harmless.
- A path that changed while a build ran can be a suspect for it, if its suffix has an important path, or changes between builds at least as often as during them. In that count, what set off an interrupted build counts again for the next, and what changed during a build isn't new again until another has finished.
- If no suspect is firm, the changes that set the build off are ranked by themselves, in the same order as any causes.
- If only some of a build's firm suspects are echoes, patterns can't hide all the others. If they all are, the suspects that are added are the earlier build's changes, apart from its temporary files and its own echoes. If that leaves none, its echoes are added and the search goes on. It stops at a build that changed a result, or whose changes weren't all seen.
- A path is temporary if it appeared and was gone again between the start of one build and the end of the next, like sed's or vim's. Suspects are also chosen as if those hadn't changed, and patterns can't hide all of these either.
- In telling whether a path is hand-edited or prompt, failed and interrupted builds count too. A path that's already waiting for a build isn't counted as changing between builds again, since the history can't show that it did.
- A path looks harmless if three harmless paths share its folder and suffix, or if its suffix is harmless in three folders, and none of that group is important, a suspect or a source in the history. Folders whose names have a digit or are all hexadecimal count as the same.
- At most ten patterns are proposed at once, and none with a name that would need escapes. A proposed suffix is a name's last extension, or its final `~` or `#`. A pattern that covers no harmless path, but only paths that look it, is proposed only if nothing else is found.

### Trials
- `src/parser.c`, with no first slash, isn't a pattern, though `build/cache/` is one.
- A trial lasts 10 useless builds, or 20 if the pattern covers any path that hasn't been shown to be harmless.
- The user may try any pattern, unless it covers an important path or a source, or would with the earlier ones cover all the firm suspects for a changed result, or all the suspects that it had before any were added, or all of a group that was added for temporary files or echoes. The message lists the first of those groups that's covered. The same test withdraws a pattern later, for as long as it holds, but then a source that's only on the disk doesn't count.
- A pattern that was only unsafe together with an earlier one resumes its trial if that one is withdrawn.
- When a pattern is dropped or withdrawn, the changes that it was holding back are built. If echoes are waiting, that's along with them, unless one of those changes is now prompt.

### Marks and strikes
- A change that's waiting as an echo is built at once if a new mark, or the removal of one, makes it prompt. So is an ignored change whose path becomes a source.
- The sources that were there when the watcher started are the files that it found before its first build, and the folders that held them. It goes by their paths, even for a mark that's made later.
- A build that's already due isn't put off when its change is marked as generated. The mark holds from the next change.
- `paths` only lists the sources that are in the history.
- The `careful` line comes after each source mark that calls for it, even one that's made again. Naming a pattern twice in one `unmark` fails, as it does in `drop`.
- A struck build's changes pass on even over a restart. If they weren't all seen, nor were those of the build that answers for it. A path stays temporary there unless one of those builds has it as a lasting change.
- The `careful` line goes by the builds as they were recorded, whatever is struck. Striking the latest build doesn't run it again.

### The latest builds
- The paths that a pattern covers only because they look harmless, the length of its trial and which patterns are in use all go by the whole history, whatever `--last` says.
- With nothing to propose, `suggest --last 5` ends with `of the last 5 builds.` If no more than N builds are recorded, the output is exactly as without the option, however large N is.
- N is a positive whole number, written in digits alone, as a build's number is. If the option is repeated, only the last is read, as with `--builds`. Giving the option to another command is a mistake, except among the arguments of the build that `hush watch` runs.

### Exit codes
- A mistake in the command line or in a pattern exits with 2, and any other failure with 1. Such a mistake is reported even in a folder with no .hush, and a .hush that isn't a folder counts as none. A damaged file in .hush is reported, and never replaced unasked, except for a history's torn last line, and setup.json until a build has succeeded.
