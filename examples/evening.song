# The parts, from the highest down, each with its lowest and highest note.
part Soprano C4 A5
part Alto    G3 D5
part Tenor   C3 G4
part Bass    F2 C4

forbid crossing
forbid parallel octaves
forbid leaps over 7 in Alto Tenor
charge 1 for leaps over 2
charge 3 for upper gaps over 9
charge 8 for inversions
reward 2 for parallel thirds in Soprano Alto

chords   F   Bb   F/C  C7  F   Bb  F/C  C
Soprano  A4  Bb4  A4   G4  A4  D5  C5   G4

chords   Dm  Gm   F/A  Bb  F/C  C7  F
Soprano  A4  Bb4  C5   D5  C5   G4  F4
Bass     .   .    .    .   .    .   F2
