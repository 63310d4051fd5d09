# Notes

## Open questions about the spec
- **What does "blamed" mean when several differences interact?** Here the blamed operations are a
  set that repairs the build: give them the first build's answers, and the second build matches
  the first. If either of two operations would repair it alone, only one of them is blamed.
- **Is the virtual folder ever a real one?** Not here. Its files are written in the recipe file, so
  that an example is one file, and nothing is written to disk.

## Rules that must always hold
1. Each target is built at most once in a run.
2. A target is finished only after everything that it reads.
3. Two outputs are called identical when every byte matches, and only then.
4. A difference that sorting or overwriting erased is never blamed for the mismatch.
5. No cause is missed: once the blamed operations see the same values, the outputs match.
6. The environments are imaginary. The real clock, user and folders never affect a result.
