# Notes

## Open questions
- **Must every note of a chord be sung?** The spec only says that they're dealt among the parts.
  Here they all are, if there are enough free parts. If there aren't, each free part takes a
  different note that nobody has yet, and the cost decides which are left out.
- **What is "smoothest" if she charges nothing for leaps?** Only her preferences make up the cost.
  Among arrangements of equal cost, the one that moves the fewest semitones in all is chosen.
- **May a fixed note be outside its chord or its part's range?** Outside the chord, yes, as a
  melody's often is. Outside the range, two rules conflict, so that chord can't be reached.

## Rules that always hold
1. A note that I fixed is never changed.
2. Nobody is asked to sing outside their range.
3. Nothing that I forbade is in the result.
4. No way of dealing my chords costs less than the one I'm given.
5. Only my own preferences count. Nothing is forbidden or charged for unless I said so.
6. I'm told that there's no arrangement only if there is none, and then I'm told the first chord
   that can't be reached.
