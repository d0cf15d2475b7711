# Notes

## Open questions
None.

## Rules that must always hold
1. No pattern that's proposed to me, or that's in effect, covers a path known to have changed a result.
2. A failed or interrupted build is never my evidence that a path is harmless, never counts as a saving, and never advances a trial.
3. The savings that I'm told are exactly those of a replay of the recorded history.
4. A path that only ever changed alongside important ones is never called harmless.
5. No build is skipped for a pattern until it has passed its trial.
6. Every change to a watched path that I haven't chosen to ignore gets built, even one that I make in the middle of a build.
7. A crash or a power cut loses no build that was reported as recorded.
8. The patterns that are proposed or in effect would never have skipped a build that changed a result, unless they leave uncovered a hand-edited path that changed while it ran.
9. A prompt change never waits as an echo.
10. Left alone, a build that writes in the project while it runs always slows down in the end, whatever I've marked, unless another watcher keeps setting it off.
11. Only `hush watch` ever creates .hush.
12. A change to a watched source always gets built, and no pattern that's proposed or in effect covers a source in the history.
13. A struck build is never evidence or a saving, yet its changes are still answered for. Rules 1 to 4 and 8 take it as interrupted.
14. Marks and strikes never alter the record: if I take them back, each verdict is as if I'd never made them.
15. The savings that `suggest --last N` tells me are exactly those of `replay --last N`.
16. `--last` only asks a question. It changes nothing that's stored, and nothing that the watcher does.
17. A save that a build's results already show is never evidence that its file is harmless.
18. When `suggest` says that no safe pattern would have saved three more builds, that's true of every single pattern that it may propose.

## Other rules
### Watching
- Everything below the current folder is watched, .git included, apart from .hush, the results whose names are UTF-8, and folders that can't be listed. Links aren't followed. So a result that's named through one is still watched where it really is, unless the link is part of `$PWD`.
- A build starts once the folder has been quiet for `--settle` (200 ms), or after ten times that if it never is.
- A change during a build doesn't stop it, and gets a build afterward. hush's own report of a build counts among its echoes, if that's redirected or piped to a file in the project. That file is never prompt, even if it's a source or the build prints to it too. It's found at once if the report reaches it within 50 ms. Otherwise the last `hush: build N ` in it has to be seen with two different numbers from this run. From then on, its changes don't put off a build that's due, or start the growing waits again.
- A change that's made while the results are being read is recorded as made while that build ran, but waits only as a change between builds does. To find the last of those, the watcher writes .hush/ping and waits to hear of it. If that takes over 10 s, not every change was seen.
- A folder that's moved away is one change, which stands for all that it held. So a change to a folder that held a source is never ignored. Only the folder is recorded, so `replay` may skip that build.
- The first build after a start, and one for which the kernel lost events, is only something to compare the next with.
- `hush watch` refuses a .hush that's a link, wherever it leads, before it builds or changes anything. A running watcher exits too, if a link takes the place of .hush. The other commands follow the link.
- Only one watcher runs in a folder. Once a build has succeeded, another command, other results or the same results in another order are refused, unless `--same-build` is given.
- SIGINT, SIGTERM and SIGHUP stop the build and all that it started, with 2 s to clean up. A build that ends by itself may leave a server running. It gets no input.

### Outcomes
- Results are compared by names, contents and whether they're executable, and not by times. A link inside a result counts by its text, and by its file if both are in the project. What the build prints isn't a result.
- A link that goes round in a circle, or leads to nothing inside the project, isn't blind. One that leads out of the project is, whether or not anything is there.
- hush doesn't look outside the project and the results to see where a link leads. So a link that leaves, and comes back through another link out there that isn't part of `$PWD` or of a result's name, is blind and counts only by its text.
- Blind links are only looked for when all the results are read, so not after a failed build. The warning comes just before that build's report. It gives a link's path below the project's top, or else below the result as it was typed.
- A build that exits with 0 and leaves a named result missing has failed.
- A build is interrupted if it's killed, can't start or has results that can't be read. It isn't tried again until the next change, and its changes pass to that build. If a watcher's first build can't start, the watcher exits.
- Breaking the build and mending it both change the result. A failure after a failure proves nothing.
- A path that changed during a build is only cleared by the next one if both were useless. So object files that only real builds write are never proposed. Name them as results, or try a pattern of your own.

### Verdicts and proposals
- A path is known to have changed a result if nothing else changed before or during a build whose result differed.
- The likeliest causes of a changed result are its suspects. They're its important paths. With none, they're those that are neither cleared nor look harmless. With none of those, they're those whose suffix has most often come with a changed result.
- Rule 4 covers useless builds too: a path that has only changed along with important ones isn't harmless, even if one of those builds changed nothing. Suspects and sources don't count as important here.
- The changes that "set a build off" are all that `hush history` lists after "after". That includes ignored changes, an interrupted build's, and what changed during the build before. So a generated file is firm for the build that follows its writing, though it's an echo there.
- In choosing suspects, any useless build clears a path that isn't a source, even one that an important path also led to. That alone doesn't make the path harmless.
- A path that changed while that build ran can be a suspect too, if it's a source, or if its suffix has an important path, or changes between builds at least as often as during them.
- If none of those suspects is firm, the changes that set the build off are ranked by themselves in the same order, and the likeliest are added.
- If only some of a build's firm suspects are echoes, patterns can't hide all the others. If they all are, the suspects that are added are the earlier build's changes, apart from its temporary files and its own echoes. If that leaves none, its echoes are added and the search goes on. It stops at a build that changed a result, or whose changes weren't all seen.
- A path is temporary if it appeared and was gone again between the start of one build and the end of the next, like sed's or vim's. Suspects are also chosen as if those hadn't changed, and patterns can't hide all of these either.
- In telling whether a path is hand-edited or prompt, failed and interrupted builds count too. A path that's already waiting for a build isn't counted as changing between builds again, since the history can't show that it did.
- A path looks harmless if three harmless paths share its folder and suffix, or if its suffix is harmless in three folders, and none of that group is important, a suspect or a source in the history. Folders whose names have a digit or are all hexadecimal count as the same.
- At most ten patterns are proposed at once, and each has to be needed for three saved builds. Single files aren't proposed, and nor is a name that would need escapes. A proposed suffix is a name's last extension, or its final `~` or `#`. A pattern that covers no harmless path, but only paths that look it, is proposed only if nothing else is found.

### Trials
- `src/parser.c`, with no first slash, isn't a pattern, though `build/cache/` is one.
- A trial lasts 10 useless builds, or 20 if the pattern covers any path that hasn't been shown to be harmless.
- The user may try any pattern, unless it covers an important path or a source, or would with the earlier ones cover all the firm suspects for a changed result, or all the suspects that it had before any were added, or all of a group that was added for temporary files or echoes. The message lists the first of those groups that's covered. The same test withdraws a pattern later, for as long as it holds, but then a source that's only on the disk doesn't count.
- A pattern that was only unsafe together with an earlier one resumes its trial if that one is withdrawn.
- When a pattern is dropped or withdrawn, the changes that it was holding back are built. If echoes are waiting, that's along with them, unless one of those changes is now prompt.

### Marks and strikes
- A change that's waiting as an echo is built at once if a new mark, or the removal of one, makes it prompt. So is an ignored change whose path becomes a source.
- The sources that were there when the watcher started are the files that it found before its first build, and the folders that held them. It goes by their paths, even for a mark that's made later.
- A build that's already due isn't put off when its change is marked as generated. The mark holds from the next change.
- `paths` only lists the sources that are in the history. A mark doesn't make hush watch a result.
- The `careful` line comes after each source mark that calls for it, even one that's made again. Naming a pattern twice in one `unmark` fails, as it does in `drop`.
- When several builds in a row are struck, each lists the changes of those before it, as interrupted builds do.
- A struck build's changes pass on even over a restart. If they weren't all seen, nor were those of the build that answers for it. A path stays temporary there unless one of those builds has it as a lasting change.
- Strikes make no difference to which changes are prompt, or to the `careful` line. Striking the latest build doesn't run it again.

### The latest builds
- `--last N` only chooses which builds are listed and counted. Verdicts, the paths that a pattern covers only because they look harmless, the length of its trial and which patterns are in use all go by the whole history. So a path that an old build made important, or a suspect, still keeps a pattern from being proposed, until that build is struck.
- With it, each proposal has to be needed for three saved builds among the N.
- `replay` and the total then say `of the last 7.`, and with nothing to propose it's `of the last 5 builds.` If no more than N builds are recorded, the output is exactly as without the option, however large N is.
- N is a positive whole number, written in digits alone, as a build's number is. If the option is repeated, only the last is read, as with `--builds`. Giving the option to another command is a mistake. But after the program that `hush watch` runs, it's that program's argument, like any other.

### Exit codes
- A mistake in the command line or in a pattern exits with 2, and any other failure with 1. Such a mistake is reported even in a folder with no .hush, and a .hush that isn't a folder counts as none. A damaged file in .hush is reported, and never replaced unasked, except for a history's torn last line, and setup.json until a build has succeeded.
