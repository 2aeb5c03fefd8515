// What the searches have to agree on: every note, the cost and the movement, or else the chord that
// can't be reached and the reason. The tests and searches.stet all compare them by `==` on these.
import /src/paths { Path, Voicing }
import /src/search { Obstacle, Unreachable }
import /src/songs { Song }

// A path, with each beat's voicing in its place. Two searches number their voicings differently.
pub data Sung { beats: List<Voicing>, cost: Int, movement: Int }

pub type Answer = voiced(Sung) | stuck(beat: Size, Obstacle, so_far: Sung)

fn sung(path: Path) -> Sung {
  Sung {
    beats: path.steps.map(step => path.voicings[step]),
    cost: path.cost,
    movement: path.movement,
  }
}

fn stuck_at(chord: Unreachable) -> Answer { :stuck(chord.beat, chord.obstacle, sung(chord.so_far)) }

// The answer of a search that finished.
pub fn of_path(path: Path) -> Answer { :voiced(sung(path)) }

// The plain search's, which is the right one.
pub fn plain(song: Song) -> Answer {
  of_path(search.plain_path(song) catch Unreachable(chord) { return stuck_at(chord) })
}

// The program's, whichever search takes the song.
pub fn whole(song: Song) -> Answer {
  of_path(search.cheapest_path(song) catch Unreachable(chord) { return stuck_at(chord) })
}
