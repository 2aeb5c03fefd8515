# Notes

## Open questions
None.

## Rules that always hold
1. A note that I fixed is never changed.
2. Nobody is asked to sing outside their range, and that includes a descant. A chord that can't be
   sung within the ranges can't be reached, even if a fixed note or a descant's range is the cause.
   That isn't a mistake in the song, and the message needn't name the descant.
3. Nothing that I forbade is in the result, whether it was compacted away or only marked as barred.
4. No way of dealing my chords costs less than the one I'm given.
5. Only my own preferences count. Nothing is forbidden or charged for unless I said so.
6. I'm told that there's no arrangement only if there is none, and then I'm told the first chord
   that can't be reached.
7. A chord is never refused just because a note that I fixed is also its required bass.
8. No note of a chord is left out while there are enough open parts to sing them all and the
   required bass too, unless I allowed it to be missing.
9. Adding an `allow` line never raises a song's cost, or puts a chord out of reach.
10. A required bass is sung, as the lowest note, even if I allowed it to be missing.
11. A descant's line is always its part's line, exactly an octave higher.
12. Pasting back all the printed lines gives the same notes and the same cost.
13. The same song always gives the same result, even among equally good arrangements, on any number
    of cores and whichever search takes it.

## Other rules
- A fixed note may be outside its chord. It's then never counted as doubled, even by its name.
- A fixed note is printed as I spelled it, and any other as its chord spells it.
- Rules apply to fixed notes too, so a melody's own leap can make a chord unreachable.
- Every rule covers the whole song, wherever it's written, and rules on the same thing add up. The
  last chord of one `chords` line moves to the first of the next.
- For parallels, whole octaves are ignored, so unisons are octaves and twelfths are fifths. Major
  and minor count as one kind of interval, and size is measured in semitones, whatever the spelling.
- A slash chord's bass note joins the chord if it isn't in it, and any part may be the lowest.
- A chord that's written with two spellings of one note keeps the first, and that one decides which
  NOTE it is. So C/Fb has a third and no fourth. No word fits the C# of (C,C#,G), or the Gb of Cdim,
  though their names do.
- Pitches run from C-1 to G9. So a descant's note below C0 is a mistake on its line, since it would
  fix its part's below C-1.
- Points run from 0 to 4,294,967,295, and a reward can make the cost negative. A song is refused if
  its points are so high, for its length, that the sums might not fit in 64 bits. Four parts and 100
  chords leave room for over three billion points in all.
- A part's name is one word, is case-sensitive, and can't be a word that starts another kind of
  line. It's printed just as it's written, so it can't have a control character or a direction
  override.
- A part and each of its descants may have one line apiece under a line of chords.
- Where an ordinary edit can make a large choir's song many times slower, README.md says so, in
  words that let me tell from my own song.
- A song file of over 512 KB is read twice, so don't write to it in place while the command runs.
