# Choir Chord Voicer

Give it your choir's ranges, your chords, the notes that you've already fixed and your own
preferences. It suggests the other notes, and prints every singer's line. It has no taste of its
own: parallel fifths, crossed parts and inversions are all fine until you say otherwise.

    stet build -o tmp/voicer
    tmp/voicer examples/evening.song

With no file, it reads standard input. That song is:

```
# The parts, from the highest down, each with its lowest and highest note.
part Soprano C4 A5
part Alto    G3 D5
part Tenor   C3 G4
part Bass    F2 C4

forbid crossing
forbid parallel octaves
forbid leaps over 7 in Alto Tenor
charge 1 for leaps over 2
charge 3 for upper gaps over 9
charge 8 for inversions
reward 2 for parallel thirds in Soprano Alto

chords   F   Bb   F/C  C7  F   Bb  F/C  C
Soprano  A4  Bb4  A4   G4  A4  D5  C5   G4

chords   Dm  Gm   F/A  Bb  F/C  C7  F
Soprano  A4  Bb4  C5   D5  C5   G4  F4
Bass     .   .    .    .   .    .   F2
```

It prints this, in the same form, so you can paste back the lines that you like and try again:

```
chords   F   Bb   F/C  C7   F   Bb   F/C  C
Soprano  A4  Bb4  A4   G4   A4  D5   C5   G4
Alto     F4  F4   F4   E4   F4  Bb4  A4   E4
Tenor    C4  D4   C4   Bb3  C4  F4   F4   E4
Bass     F2  Bb2  C3   C3   C3  Bb2  C3   C3

chords   Dm  Gm   F/A  Bb   F/C  C7   F
Soprano  A4  Bb4  C5   D5   C5   G4   F4
Alto     F4  G4   F4   F4   F4   E4   C4
Tenor    D4  D4   C4   Bb3  A3   Bb3  A3
Bass     D3  G2   A2   Bb2  C3   C3   F2

# Cost 27, with 112 semitones of movement
#   33  charge 1 for leaps over 2 (x33)
#    0  charge 3 for upper gaps over 9 (x0)
#    8  charge 8 for inversions (x1)
#  -14  reward 2 for parallel thirds in Soprano Alto (x7)
```

It exits with 1 if there's no arrangement, and names the first chord that can't be reached. It
exits with 2 if the song has a mistake or can't be read, and with 3 if the output was lost.

## Writing a song
- `part NAME LOWEST HIGHEST` declares a part. List them from the highest down. Middle C is `C4`.
- `chords` starts a line of chords. A chord is a root, such as `F`, `Bb` or `F#`, which may be
  followed by one of `m dim aug sus2 sus4 5 6 m6 7 maj7 m7 m7b5 dim7 7sus4 add9 9 maj9 m9`. Spell
  out any other, root first, as in `(C,E,Bb)`. `F/C` makes C the lowest note.
- Under it, a part's name starts a line of fixed notes, with `.` for each that's left open.
- A word that starts with `#` starts a comment.

A rule is `forbid X`, `charge POINTS for X` or `reward POINTS for X`. Sizes are in semitones.

| X | What's counted |
|-|-|
| `leaps over N` | Each semitone that a part moves beyond N. With 0, that's all movement. Leaps can't be rewarded. |
| `parallel fifths` | Each pair of parts that move the same way, and are a fifth apart before and after. There are also `octaves`, `seconds`, `thirds`, `fourths`, `tritones`, `sixths` and `sevenths`. |
| `gaps over N`, `gaps under N` | Each semitone too many or too few between neighboring pitches. `gaps under 1` finds unisons. |
| `upper gaps over N`, `upper gaps under N` | The same, leaving out the gap above the lowest note. |
| `spread over N` | Each semitone too many from the lowest pitch to the highest. |
| `crossing` | Each part that sings above the one listed just before it. |
| `inversions` | Each chord with no slash whose lowest note isn't its root. |
| `missing NOTE` | Each such note of the chord that nobody sings. |
| `doubled NOTE` | Each part after the first that sings such a note, in any octave or in unison. |

A rule on leaps or parallels can end with the parts that it's for, as in `in Alto Tenor`.

NOTE is `root`, `second` (or `ninth`), `third`, `fourth`, `fifth`, `sixth` or `seventh`. Count
letters up from the root, as the chord spells its notes, so C/Bb has a seventh, (C,E,A#) has a sixth
and Csus4 has no third. `root` and `fifth` mean only the root itself and its perfect fifth, so Bdim
has no `fifth`. NOTE can also be a name with no octave, such as `F#`, which is that note in each
chord that has it, however it's spelled there. If NOTE fits two of a chord's notes it covers each,
and if it fits none, the rule does nothing at that chord. Fixed notes count too, by their pitch.

`allow missing NOTE` lets that note be left out, however many parts are open. It costs nothing, and
is listed under the cost with how often the note is missing. Your rules still apply, so this leaves
out a third only where that saves 20 points, or there's no other way:

```
allow missing third
charge 20 for missing third
```

### Descants
A `part` line can end with `octave above PART`. PART may be declared before or after it and may have
several descants, but can't be one itself.

```
part Descant C4 A5 octave above Tenor
```

- It sings PART's note exactly an octave higher, spelled the same way, and its line is printed in
  its place among the parts.
- It adds nothing to the harmony. It isn't an open part, no rule counts it or can name it, and its
  movement isn't in the total. For `crossing`, the parts on either side of it are neighbors.
- It stays in its own range too, so PART only takes the notes that it can follow. If the Descant
  above stopped at E5, the Tenor would stop at E4. So a narrow descant can change the other lines,
  raise the cost or put a chord out of reach.
- A note on its line fixes PART's, an octave lower and spelled the same way. If two lines fix that
  note and disagree, in pitch or in spelling, the later one is a mistake.

## How it chooses
A chord's candidates are the ways for the open parts to sing its notes within their ranges. The
result has the lowest cost of any path through them, and among equal costs, the least movement.

A chord's *required bass* is the note after its slash. With no slash, it's the root if you wrote
`forbid inversions`. Otherwise there's none, even if you charge for inversions.

No note is left out while there are enough open parts for all the notes that you haven't fixed, and
for the required bass too, unless you allowed it. So a note is left out in just three cases:
- **Every note that's left out is one that you allowed to be missing.** The open parts may then sing
  any of the chord's notes, and double any. A required bass is still the lowest note.
- **There are fewer open parts than notes that nobody has yet.** Each then takes a different one.
- **An open part doubles the required bass, and the others are too few for the rest.** If a fixed
  note already sings the required bass, in any octave, an open part may sing it again as the lowest
  note. The other open parts each take a different note that nobody has yet. So three parts can sing
  F/C under a melody's C5, as C5, A3 and C3, with no F.

Only one part doubles the bass in that way. It's below every fixed note, or else in unison with the
lowest, if it's listed after a part that's fixed on that pitch. So a Bass can join a Tenor that you
fixed on C3 in F/C, but a Tenor can't drop the seventh of C7/G to join a Bass that you fixed on G3.

A chord is refused if there are enough open parts but they can't reach the notes that it needs.
With `forbid crossing`, F/C on a second Tenor's C3 is refused if the other three parts are open. The
Baritone and the Bass can only sing that C3, and the first Tenor can't sing both F and A. With
`allow missing root`, he sings the A.

The cost, and then the movement, decides which notes are left out, and whether to double the bass
where the chord could be sung either way.

**Pasting back a line can lose a note.** It leaves fewer parts open, and where they're too few, the
cost decides which note goes, even if you allowed another to be missing. So even with
`allow missing fifth`, pasting back the Tenor can get you a chord that has its fifth and no third.
`forbid missing third` keeps the third.

## How it searches
Voicings are handled many at a time, one in each lane of a vector. src/dealing.stet generates them
with shuffles. src/spacing.stet sorts their pitches with a network, and compacts away the forbidden
ones. That's done once for each different chord with its fixed notes, except in the plain search.

Three searches are tried in turn. They all give the same arrangement, even among equally good ones
(src/ties.stet), so which one takes a song only changes the time.
1. **src/small_search.stet** is for up to 256 voicings of a chord. It tries every move, by adding
   rows that src/terms.stet has worked out.
2. **src/large_search.stet** deals to each half of the choir, and sorts and prices the pairs in a
   grid (src/grids.stet). It moves one part at a time to get a bound on each voicing's cost
   (src/carrying.stet), and only finds the true cost of the few that come close (src/windows.stet).
   If its bounds are too weak, it starts again with wider numbers and more time.
3. **src/search.stet** is the plain one, and takes any song. It keeps the cheapest path to each
   voicing, and src/origins.stet skips the moves that can't be the best.

With a fixed melody and nine rules, as in test/load.py, on four cores:

| Parts | Crossing | Chords | Time | Memory |
|-|-|-|-|-|
| 4 | forbidden | 400,000 | 28 ms | 13 MB |
| 8 | forbidden | 2,000 | 22 ms | 18 MB |
| 6 | charged for | 2,000 | 10 ms | 10 MB |
| 8 | charged for | 16 | 8 ms | 23 MB |

The last of those usually takes under 0.4 s, and seldom as much as a second, if you leave some
melody notes open, reward parallel thirds in all parts with a point or two, give a parallel between
two parts a high reward, add a descant or narrow a range.

### What makes a song slow
The plain search is hundreds of times slower. Eight parts that may cross take it 1 to 6 s a chord,
even with the melody fixed, and ten can run out of memory. With `forbid crossing` and no fixed
notes, a chord takes it about 0.03 ms for four parts, 1 ms for six, 50 ms for eight and a second for
twelve. So **`forbid crossing` is the best cure** for a short song. Nothing is printed meanwhile.

With six parts or more, each of these can leave the whole song to the plain search, even if it only
matters at one chord. The numbers are a guide, from songs for eight parts.

- **You forbid parallels for many open parts,** as `forbid parallel fifths` with no `in` does. A
  part is open here unless it's fixed in both chords of a move. Two open parts are quick, and so are
  any pairs that have the same upper part. Three parts, or two separate pairs, take up to a second
  for 16 chords, but are slow if one chord has five notes. More are always slow. Charge instead.
- **You reward parallels for four or more open parts with more than 2 points.** For all eight, 3 or
  4 points take a second or two, or are slow, and 10 are usually slow. Four parts can take about 10
  points. Use fewer points, or name two or three parts with `in`.
- **You charge for several kinds of parallel in all parts,** so that few moves avoid them all, as
  with octaves, thirds, fourths and sixths together.
- **You reward gaps, spread, crossing or inversions,** by any amount. Charge for the opposite.
- **A chord can't help costing over 126 points** for its gaps, spread, crossing and inversion, or it
  would pay that much to earn a higher reward. `charge 10 for spread over 12` can do that, and so
  can `charge 200 for inversions`. If all your points share a factor, divide by it first.
- **You have few rules, or none,** so that many arrangements cost nothing. Rules on leaps alone
  aren't enough. Charge for leaps in most parts, and for crossing, `gaps under 1` and inversions.
- **A part has over 16 pitches to choose from** in one chord, as with nine notes over two octaves.
- **The choir is too large.** That's over 16 parts, or about ten that may cross, or nine with the
  melody open on a large chord. It's also a choir that may cross, in which six parts are open in one
  chord and six others in the next. The search would then need over 512 MB.
- **A parallel is rewarded with over 100 million points.**

A song of hundreds of chords or more can also be slow if it has any of these:
- A few chords that repeat for over 2,000, as in a vamp.
- A parallel that's forbidden for three open parts, or for two separate pairs.
- A charge for parallel octaves in all parts, or a reward for a parallel between open parts. Even
  when that goes well, 2,000 chords for eight parts may take a second.
- A charge of 100 or more for leaps that can't be avoided.
- No rule on crossing.

Rules on missing and doubled notes are quick, even rewards. What every voicing of a chord has to pay
for them doesn't count toward that 126 (src/tone_prices.stet), so their points can be high. What a
tight limit on leaps makes it pay beyond that does count.

A chord that can't be reached is named quickly in three cases, which src/snags.stet looks for:
- It has no voicing at all, as when a fixed note is out of range.
- A part is fixed in it and in the chord before, and you forbade the leap between those notes.
- Two parts are both fixed in it and in the chord before, and make a parallel that you forbade.

That takes about as long as reading the song, voicing the chords before it and dealing that one
chord, or up to about twice that if it has no voicing although its notes are in range. **Any other
chord that can't be reached is slow to be named,** as when a limit on leaps leaves an open part
nowhere to go. The plain search has to go through all the chords before it.

## What's proved, checked and tested
Every result is checked against your song. That it's the cheapest is proved for the plain search,
but only tested for the two faster ones, and they take most songs.

src/meaning.stet defines this page's words for the proofs, separately from the code that they judge.
It starts from the song as it was read, and takes each chord's notes and each interval's size on
trust. The proofs cover the runs that finish. They don't rule out a panic or a long wait.

**Checked on every run.** If one of these failed, the program would stop with no result. It's proved
that the checks are right, and that no result skips them (src/arrangements.stet).
- Fixed notes are unchanged, every part and descant is in range, and nothing that you forbade is
  there.
- A required bass is the lowest note, and open parts sing only the chord's notes. A note is left out
  only in the three cases above.
- The cost is the sum of your rules' charges and nothing else. Each rule's count and the movement
  are right too.
- If a chord is named as unreachable, all the chords before it can be sung.

**Proved.** An arrangement here is one that's made of the candidates in "How it chooses". The first
two rely on each voicing's pitches being sorted, which is checked each time.
- A chord is named as unreachable only if no arrangement gets as far as that chord. The reason
  that's given is only tested.
- When the plain search takes a song, no arrangement costs less than its result, or costs the same
  and moves less.
- Any arrangement of a song, or of its first chords, is still one after you add an `allow` line, and
  costs the same. So that line never puts a chord out of reach, or raises the least cost.
- Once a line is split into words, its chords or fixed notes go into the song just as they were
  read. A descant's note fixes its part's an octave lower, and no line that's accepted changes a
  note that another has fixed.
- Under a line of chords, each part's printed row has the pitches that were found for it. A
  descant's has its part's notes an octave higher, spelled the same way. The names that start the
  rows are only tested, and so is a line with a chord or a note of over 12 characters.
- A song is refused for its points only if its worst case doesn't fit in 64 bits. That has every
  rule counting all that it could at every chord, so the true sums may be far smaller.
- The plain search's sums never overflow, and neither do the small search's scores. The second
  relies on limits that are checked as it runs.
- The large search's estimates for one move, of each part and of each pair of open parts, are never
  too high, and never rule out a move that you allow. Picking out the right ones and adding them up,
  within a move and along the song, is only tested, and partly checked as it runs.

**Only tested.**
- That no arrangement is cheaper when a faster search takes the song. checks/searches.stet compares
  them with the plain one, note for note, on about 9,000 generated songs with up to 17 parts or
  12,000 chords, though none has a descant. It fails if either gives up on too many. Other tests
  raise the points to the most that each will take.
- That the definitions are the ones that you'd expect, and so that a fixed note on the required bass
  doesn't get a chord refused. Generated songs are compared with two brute-force voicers, one of
  which drives the built program. Other generated chords are built to be singable, or are voiced
  with a fixed note just above the bass and then have to be voiced with that note on it.
- That a chord with no voicing, or a forbidden leap or parallel between fixed notes, is named
  quickly, and with the reason that the plain search would give. test/mistakes.py holds the time to
  four times that of voicing the chords before it, plus 0.1 s.
- That eight parts sing 16 chords in under a second with three melody notes open, a high reward or a
  narrowed part, and in under 3 s with a reward for open parts. test/edits.py tries 40 of each.
- That eight parts sing 2,000 chords in under a second with rules on missing and doubled notes.
  test/doubling.py tries six sets of them.
- The rest of reading: splitting a file into lines and words, understanding each range, chord, pitch
  and rule, and telling whose line of notes it is. The rest of printing: which chords go on each
  line, that a note's name reads back as its pitch, the totals and the messages. Both are compared
  with plain versions, and test/reread.py holds long songs' output to their own text.
- That the printed lines can be pasted back, whatever the parts are named, and with descants too.
- That each descant is matched with the part that it names and kept out of the harmony, and that
  lines which agree are accepted.
- That a descant is no slower than narrowing its part's range by hand. test/descants.py expects the
  same lines, in at most twice the time plus 0.05 s.
- That fixing notes doesn't multiply the faster searches' memory. src/memory.tests gives the large
  one a small budget, and holds it to four times that on short songs.
- That the networks sort, which the large search doesn't check. Those for up to 16 parts, which
  is the most that it takes, are tried on every list of zeros and ones.
