# Notes

## Open questions
- **What is "known to have changed a result"?** Taken to be: nothing else changed before or during a build whose result differed. Where several paths changed, the likeliest causes are kept out of proposals too, but that's a judgment, and later builds can revise it.
- **Is a failure a result?** Taken to be so: breaking the build and mending it both count as changing the result. So one flaky build can mark an innocent path as important for as long as the history is kept. Should the user be able to strike a build from the record?
- **What is a trial?** Taken to be a number of builds, and not a length of time. The user starts it, builds still run during it, and a pattern that passes takes effect by itself.

## Rules that must always hold
1. No pattern that's proposed to me, or that's in effect, covers a path known to have changed a result.
2. A failed or interrupted build never makes a path look harmless, never counts as a saving, and never advances a trial.
3. The savings that I'm told are exactly those of a replay of the recorded history.
4. A path that only ever changed alongside important ones is never called harmless.
5. No build is skipped for a pattern until it has passed its trial.
6. Every change that I haven't chosen to ignore gets built, even one that I make in the middle of a build.
7. A crash or a power cut loses no build that was reported as recorded.
