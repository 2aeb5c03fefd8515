# Notes

## Open questions
- **Must every note of a chord be sung?** The spec only says that they're dealt among the parts.
  Here they all are, if there are enough free parts. If there aren't, each free part takes a
  different note that nobody has yet, and the cost decides which are left out.
- **What is "smoothest" if she charges nothing for leaps?** Only her preferences make up the cost.
  Among arrangements of equal cost, the one that moves the fewest semitones in all is chosen.
- **May a fixed note be outside its chord or its part's range?** Outside the chord, yes, as a
  melody's often is. Outside the range, two rules conflict, so that chord can't be reached.

## Rules that always hold
1. A note that I fixed is never changed.
2. Nobody is asked to sing outside their range.
3. Nothing that I forbade is in the result.
4. No way of dealing my chords costs less than the one I'm given.
5. Only my own preferences count. Nothing is forbidden or charged for unless I said so.
6. I'm told that there's no arrangement only if there is none, and then I'm told the first chord
   that can't be reached.

## Other rules
- Rules apply to fixed notes too, so a melody's own leap can make a chord unreachable. Use `in` to
  leave a part out of a rule on leaps or parallels.
- Every rule covers the whole song, wherever it's written, and rules on the same thing add up. The
  last chord of one `chords` line moves to the first of the next.
- For parallels, whole octaves are ignored, so unisons are octaves and twelfths are fifths. Major and
  minor count as one kind of interval, and size is measured in semitones, whatever the spelling.
- A slash chord's bass note joins the chord if it isn't in it, and any part may be the lowest.
- A fixed note is printed as she spelled it, and any other as its chord spells it.
- Pitches run from C-1 to G9, and points from 0 to 4,294,967,295. A reward can make the cost negative.
- A song is refused if its points are so high, for its length, that the sums might not fit in 64
  bits. Four parts and 100 chords leave room for over three billion points in all.
- A part's name is one word, is case-sensitive, and can't be a word that starts another kind of line.
- The same song always gives the same result, on any number of cores.
