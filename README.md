# Choir Chord Voicer

This command suggests the other parts for a choir's melody and chords. You give it each part's
range, your chords, any notes that you've already fixed and your own preferences, and it prints
every singer's line. It has no taste of its own, so parallel fifths, crossed parts and inversions
are all fine until you say otherwise.

Your preferences forbid some things and charge points for others, and the voicer looks for the
arrangement that costs the fewest points. Every result is checked against your song before it's
printed. **For most songs, it's only tested, and not proved, that no arrangement costs less.**
[What's proved and what's only tested](#whats-proved-and-whats-only-tested) says more.

## Voicing a song
Build the command once, in this folder, and then give it a song file:

    stet build -o tmp/voicer
    tmp/voicer examples/evening.song

That file holds this song:

```
# The parts, from the highest down, each with its lowest and highest note.
part Soprano C4 A5
part Alto    G3 D5
part Tenor   C3 G4
part Bass    F2 C4

forbid crossing
forbid parallel octaves
forbid leaps over 7 in Alto Tenor
charge 1 for leaps over 2
charge 3 for upper gaps over 9
charge 8 for inversions
reward 2 for parallel thirds in Soprano Alto

chords   F   Bb   F/C  C7  F   Bb  F/C  C
Soprano  A4  Bb4  A4   G4  A4  D5  C5   G4

chords   Dm  Gm   F/A  Bb  F/C  C7  F
Soprano  A4  Bb4  C5   D5  C5   G4  F4
Bass     .   .    .    .   .    .   F2
```

The voicer prints every line, and then the cost and what each preference added to it:

```
chords   F   Bb   F/C  C7   F   Bb   F/C  C
Soprano  A4  Bb4  A4   G4   A4  D5   C5   G4
Alto     F4  F4   F4   E4   F4  Bb4  A4   E4
Tenor    C4  D4   C4   Bb3  C4  F4   F4   E4
Bass     F2  Bb2  C3   C3   C3  Bb2  C3   C3

chords   Dm  Gm   F/A  Bb   F/C  C7   F
Soprano  A4  Bb4  C5   D5   C5   G4   F4
Alto     F4  G4   F4   F4   F4   E4   C4
Tenor    D4  D4   C4   Bb3  A3   Bb3  A3
Bass     D3  G2   A2   Bb2  C3   C3   F2

# Cost 27, with 112 semitones of movement
#   33  charge 1 for leaps over 2 (x33)
#    0  charge 3 for upper gaps over 9 (x0)
#    8  charge 8 for inversions (x1)
#  -14  reward 2 for parallel thirds in Soprano Alto (x7)
```

With no file, it reads the song from standard input. If there's no arrangement, it names the first
chord that can't be reached, and exits with 1. It exits with 2 if the song has a mistake or can't be
read, and with 3 if the output was lost.

The lines are printed as you would write them, so you can paste back those that you like and voice
the song again.

**Pasting back a line can lose a note.** It leaves fewer parts open, and where they're too few, the
cost decides which note goes, even if you allowed another to be missing. So even with
`allow missing fifth`, pasting back the Tenor can get you a chord that has its fifth and no third.
`forbid missing third` keeps the third.

## Writing a song
- `part NAME LOWEST HIGHEST` declares a part. List them from the highest down. Middle C is `C4`.
- `chords` starts a line of chords. A chord is a root, such as `F`, `Bb` or `F#`, which may be
  followed by one of `m dim aug sus2 sus4 5 6 m6 7 maj7 m7 m7b5 dim7 7sus4 add9 9 maj9 m9`. Spell
  out any other, root first, as in `(C,E,Bb)`. `F/C` makes C the lowest note.
- Under it, a part's name starts a line of fixed notes, with `.` for each that's left open. A part
  is *open* at a chord if its note there isn't fixed.
- A word that starts with `#` starts a comment.

### Rules
A rule is `forbid X`, `charge POINTS for X` or `reward POINTS for X`. Sizes are in semitones.

| X | What's counted |
|-|-|
| `leaps over N` | Each semitone that a part moves beyond N. With 0, that's all movement. Leaps can't be rewarded. |
| `parallel fifths` | Each pair of parts that move the same way, and are a fifth apart before and after. There are also `octaves`, `seconds`, `thirds`, `fourths`, `tritones`, `sixths` and `sevenths`. |
| `gaps over N`, `gaps under N` | Each semitone too many or too few between neighboring pitches. `gaps under 1` finds unisons. |
| `upper gaps over N`, `upper gaps under N` | The same, leaving out the gap above the lowest note. |
| `spread over N` | Each semitone too many from the lowest pitch to the highest. |
| `crossing` | Each part that sings above the one listed just before it. |
| `inversions` | Each chord with no slash whose lowest note isn't its root. |
| `missing NOTE` | Each such note of the chord that nobody sings. |
| `doubled NOTE` | Each part after the first that sings such a note, in any octave or in unison. |

A rule on leaps or parallels can end with the parts that it's for, as in `in Alto Tenor`.

NOTE is `root`, `second` (or `ninth`), `third`, `fourth`, `fifth`, `sixth` or `seventh`. Count
letters up from the root, as the chord spells its notes, so C/Bb has a seventh, (C,E,A#) has a sixth
and Csus4 has no third. `root` and `fifth` mean only the root itself and its perfect fifth, so Bdim
has no `fifth`. NOTE can also be a name with no octave, such as `F#`, which is that note in each
chord that has it, however it's spelled there. If NOTE fits two of a chord's notes it covers each,
and if it fits none, the rule does nothing at that chord. Fixed notes count too, by their pitch.

`allow missing NOTE` lets that note be left out, however many parts are open. It costs nothing, and
is listed under the cost with how often the note is missing. Your rules still apply, so this leaves
out a third only where that saves 20 points, or there's no other way:

```
allow missing third
charge 20 for missing third
```

### Descants
A `part` line can end with `octave above PART`. PART may be declared before or after it and may have
several descants, but can't be one itself.

```
part Descant C4 A5 octave above Tenor
```

- It sings PART's note exactly an octave higher, spelled the same way, and its line is printed in
  its place among the parts.
- It adds nothing to the harmony. It isn't an open part, no rule counts it or can name it, and its
  movement isn't in the total. For `crossing`, the parts on either side of it are neighbors.
- It stays in its own range too, so PART only takes the notes that it can follow. If the Descant
  above stopped at E5, the Tenor would stop at E4. So a narrow descant can change the other lines,
  raise the cost or put a chord out of reach.
- A note on its line fixes PART's, an octave lower and spelled the same way. If two lines fix that
  note and disagree, in pitch or in spelling, the later one is a mistake.

## Which notes are sung
The open parts sing the chord's notes, within their ranges. Of all the ways to do that through the
whole song, the voicer chooses the one that costs least. Among equal costs, it chooses the one whose
parts move least.

A chord's *required bass* is the note after its slash. With no slash, it's the root if you wrote
`forbid inversions`. Otherwise there's none, even if you charge for inversions.

No note is left out while there are enough open parts for all the notes that you haven't fixed, and
for the required bass too, unless you allowed it. So a note is left out in just three cases:
- **Every note that's left out is one that you allowed to be missing.** The open parts may then sing
  any of the chord's notes, and double any. A required bass is still the lowest note.
- **There are fewer open parts than notes that nobody has yet.** Each then takes a different one.
- **An open part doubles the required bass, and the others are too few for the rest.** If a fixed
  note already sings the required bass, in any octave, an open part may sing it again as the lowest
  note. The other open parts each take a different note that nobody has yet. So three parts can sing
  F/C under a melody's C5, as C5, A3 and C3, with no F.

Only one part doubles the bass in that way. It's below every fixed note, or else in unison with the
lowest, if it's listed after a part that's fixed on that pitch. So a Bass can join a Tenor that you
fixed on C3 in F/C, but a Tenor can't drop the seventh of C7/G to join a Bass that you fixed on G3.

A chord is refused if there are enough open parts but they can't reach the notes that it needs.
With `forbid crossing`, F/C on a second Tenor's C3 is refused if the other three parts are open. The
Baritone and the Bass can only sing that C3, and the first Tenor can't sing both F and A. With
`allow missing root`, he sings the A.

The cost, and then the movement, decides which notes are left out, and whether to double the bass
where the chord could be sung either way.

## If a song is slow
Most songs are voiced at once. With a fixed melody and nine rules, eight parts sing 2,000 chords in
well under a second, and so do four parts with 400,000. Sixteen chords for eight parts that may
cross usually take under half a second, even if you leave some melody notes open, reward parallel
thirds in all parts with a point or two, give a parallel between two parts a high reward, add a
descant or narrow a range.

That's because the voicer has two fast searches. If neither suits your song, it uses a plain search,
which finds the same arrangement but is hundreds of times slower. Nothing is printed meanwhile.
Eight parts that may cross then take 1 to 6 seconds a chord, even with the melody fixed, and ten can
run out of memory.

**For a short song, the best cure is `forbid crossing`.** With that rule and no fixed notes, the
plain search gets through about 30,000 chords a second for four parts, 1,000 for six, 20 for eight
and one for twelve.

### What makes any song slow
With six parts or more, each of these can slow the whole song, even if it only matters at one chord.
The numbers are a guide, from songs for eight parts.

- **You forbid parallels for many open parts,** as `forbid parallel fifths` with no `in` does. A
  part is open here unless it's fixed in both chords of a move. Two open parts are quick, and so are
  any pairs that have the same upper part. Three parts, or two separate pairs, take up to a second
  for 16 chords, but are slow if one chord has five notes. More are always slow. Charge instead.
- **You reward parallels for four or more open parts with more than 2 points.** For all eight, 3 or
  4 points take a second or two, or are slow, and 10 are usually slow. Four parts can take about 10
  points. Use fewer points, or name two or three parts with `in`.
- **You reward a parallel with over 100 million points.** Use fewer.
- **You charge for several kinds of parallel in all parts,** so that few moves avoid them all, as
  with octaves, thirds, fourths and sixths together. Charge for fewer kinds.
- **You reward gaps, spread, crossing or inversions,** by any amount. Charge for the opposite.
- **A chord can't help costing over 126 points** for its gaps, spread, crossing and inversion, or it
  would pay that much to earn a higher reward. `charge 10 for spread over 12` can do that, and so
  can `charge 200 for inversions`. If all your points share a factor, divide by it before you
  compare. Lower the points, or loosen the rule.
- **You have few rules, or none,** so that many arrangements cost nothing. Rules on leaps alone
  aren't enough. Charge for leaps in most parts, and for crossing, `gaps under 1` and inversions.
- **A part has over 16 pitches to choose from** in one chord, as with nine notes over two octaves.
  Narrow its range, or fix its note in that chord.
- **The choir is too large.** That's over 16 parts, or about ten that may cross, or nine with the
  melody open on a large chord. It's also a choir that may cross, in which six parts are open in one
  chord and six others in the next. Use fewer parts or, with up to 16, forbid crossing and fix the
  melody.

Rules on missing and doubled notes are quick, even rewards. What every way of singing a chord has to
pay for them doesn't count toward that 126, so their points can be high. What a tight limit on leaps
makes it pay beyond that does count.

### What makes a long song slow
A song of hundreds of chords or more can also be slow for these reasons.

- **A few chords repeat for over 2,000,** as in a vamp. Write fewer repeats.
- **You forbid a parallel for three open parts, or for two separate pairs.** Name just one pair.
- **You charge for parallel octaves in all parts, or reward a parallel between open parts.** Even
  when that goes well, 2,000 chords for eight parts may take a second. Name two parts with `in`, of
  which one has the fixed melody.
- **You charge 100 or more for leaps that can't be avoided.** Charge less.
- **You have no rule on crossing.** Forbid it, or charge for it.

### When there's no arrangement
A chord that can't be reached is named quickly in three cases:
- There's no way to sing it at all, as when a fixed note is out of range.
- A part is fixed in it and in the chord before, and you forbade the leap between those notes.
- Two parts are both fixed in it and in the chord before, and make a parallel that you forbade.

That takes about as long as voicing the song as far as that chord, or up to about twice as long.
**Any other chord that can't be reached is slow to be named,** as when a limit on leaps leaves an
open part nowhere to go. The plain search has to go through all the chords before it. If you suspect
a `forbid` rule on leaps or parallels, charge for it instead, and see where the result breaks it.

## What's proved and what's only tested
A proof holds for every song, while a test only tries some. The proofs start from the song as it was
read, and take each chord's notes and each interval's size on trust. They cover the runs that
finish, so they don't rule out a crash or a long wait. An *arrangement* here is one that follows
"Which notes are sung".

**These are checked on every run.** If one failed, the voicer would stop with no result. It's proved
that the checks are right, and that no result skips them.
- Fixed notes are unchanged, every part and descant is in range, and nothing that you forbade is
  there.
- A required bass is the lowest note, and open parts sing only the chord's notes. A note is left out
  only in the three cases above.
- The cost is the sum of your rules' charges and nothing else. Each rule's count and the movement
  are right too.
- If a chord is named as unreachable, all the chords before it can be sung.

**These are proved.** The first two rely on pitches having been sorted, which is checked each time.
- When the plain search takes a song, no arrangement costs less than its result, or costs the same
  and moves less. The fast searches take most songs, and this isn't proved for them.
- A chord is named as unreachable only if no arrangement gets as far as that chord.
- Any arrangement of a song, or of its first chords, is still one after you add an `allow` line, and
  costs the same. So that line never puts a chord out of reach, or raises the least cost.
- Once a line is split into words, its chords or fixed notes go into the song just as they were
  read. A descant's note fixes its part's an octave lower, and no line that's accepted changes a
  note that another has fixed.
- Under a line of chords, each part's printed row has the pitches that were found for it. A
  descant's has its part's notes an octave higher, spelled the same way. This leaves out any line
  with a chord or a note of over 12 characters.
- A song is refused for its points only if its worst case doesn't fit in 64 bits. That has every
  rule counting all that it could at every chord, so the true sums may be far smaller.
- The plain search's sums never overflow. Nor do the scores of the fast search for small choirs,
  given some limits that are checked as it runs.
- The fast search for large choirs estimates what one move costs each part and each pair of open
  parts. Those estimates are never too high, and never rule out a move that you allow.

**These are only tested.**
- The fast searches find the same arrangement as the plain one, and so the cheapest. That includes
  how the one for large choirs sorts pitches, and picks out and adds up its estimates.
- The proofs' definitions are the ones that you'd expect, and so a fixed note on the required bass
  doesn't get a chord refused.
- The reason that's given for an unreachable chord is right.
- The rest of reading is right: splitting a file into lines and words, understanding each range,
  chord, pitch and rule, and telling whose line of notes it is. Each descant is matched with the
  part that it names and kept out of the harmony, and lines that agree are accepted.
- The rest of printing is right: which chords go on each line, the names that start the rows, the
  notes' names, the totals, the messages and lines with very long words. The printed lines can be
  pasted back.
- Ordinary songs are quick, and so is naming a chord in the three cases above. A descant is no
  slower than narrowing its part's range by hand, and fixing notes doesn't multiply the memory.

## For programmers
SPEC.md is the brief, and NOTES.md has the rules that must always hold. A change has to pass
`stet prove --thorough` and `stet test --thorough --scripts`. A song goes through the modules in
this order:

1. src/reading.stet reads the file into a `Song` (src/songs.stet).
2. src/search.stet tries three searches in turn, which all break ties alike (src/ties.stet). They
   work on many voicings at once, one in each lane of a vector: src/dealing.stet makes them with
   shuffles, and they're sorted by networks and priced.
   - src/small_search.stet tries every move, for up to 256 voicings of a chord.
   - src/large_search.stet lays a chord's voicings out in a grid, carries a bound on each one's cost
     from grid to grid, and finds the true cost of only the few that come close. src/tries.stet says
     which tries it makes, and when it gives up.
   - The plain search, in src/search.stet itself, keeps the cheapest path to every voicing.
3. src/arrangements.stet checks the result, and src/report.stet prints it.

A *price* is what a voicing costs, and a *toll* is the least that a part's move can cost. A *bound*
is the least that a path to a voicing can cost. A *score* is a cost and a movement in one number.

The checks are kept apart from what they check, however alike they look. They are src/meaning.stet,
which defines this page's words for the proofs, src/candidates.stet and src/tally.stet, which check
each result, the plain search, and the tests' models and plain versions.

| Tests | What they do |
|-|-|
| src/*.tests | They compare each module with a plain version, or with the brute-force voicer in src/model.tests. |
| src/command | These run the whole command, with a file for each subject. |
| checks/searches.stet | It compares the fast searches with the plain one on about 9,000 songs, of up to 17 parts or 12,000 chords and with no descant. It fails if they give up on too many. |
| test | These scripts run the built program. compare.py has a second brute-force voicer, reread.py reads back long songs, load.py holds large ones to known output, and most of the others hold it to a time. |
