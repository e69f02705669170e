# Notes

## Open questions
- **How many successes shrink the help?** The spec says "successes on separate days". Each step takes two such days.
- **How much help returns after a miss?** One step, so that a slip of the finger doesn't undo all her progress.
- **How long does a hint last?** For the rest of that day. Otherwise she could read the hint, close it and copy the word out.

## What must always hold
1. Filling a gap never changes what I first wrote.
2. A word counts as unaided only if I typed all of it myself, with no hint and no paste.
3. Help shrinks only after I succeed on separate days, and one step at a time: the whole answer, its opening letters, its length.
4. After a miss I get more help, never less.
5. A smaller hint never gives the whole answer away.
6. My diary is never lost: not to a crash, a full disk, a damaged file or a second copy of the program.
