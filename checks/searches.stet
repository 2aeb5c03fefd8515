// Compares the faster searches with the plain one, note for note, as they're built and paced for
// real: on large choirs, on songs of several sections, and with the processor's vector
// instructions.
//
// A search that gave up on everything would agree with the plain one too. So each shelf of songs
// also says how many of them each search has to finish.
import /src/large_search
import /src/paths { Path, Unsuited }
import /src/reading
import /src/search
import /src/small_search
import /src/songs { Song }
import ./answers { Answer }
import ./songbook { Style }

// How many songs each search finished. `fast` is the two together, as the program calls them.
data Finished { small: Int = 0, large: Int = 0, fast: Int = 0 }

data Shelf { name: Text, songs: Int, style: Style, at_least: Finished }

const shelves: List<Shelf> = [
  Shelf {
    name: "short songs",
    songs: 1000,
    style: Style { parts: (2, 6), chords: (1, 30) },
    at_least: Finished { small: 780, large: 910, fast: 930 },
  },
  Shelf {
    name: "strict rules",
    songs: 2000,
    style: Style { parts: (2, 6), chords: (1, 12), is_strict: true },
    at_least: Finished { small: 1520, large: 1180, fast: 1670 },
  },
  Shelf {
    name: "points near the lanes' limits",
    songs: 2000,
    style: Style { parts: (2, 5), chords: (2, 30), most_points: 200 },
    at_least: Finished { small: 1230, large: 1670, fast: 1770 },
  },
  Shelf {
    name: "wide ranges",
    songs: 100,
    style: Style { parts: (2, 4), chords: (2, 20), width: 48 },
    at_least: Finished { small: 90, large: 70, fast: 95 },
  },
  Shelf {
    name: "melodies on the bass",
    songs: 1000,
    style: Style { parts: (2, 5), chords: (1, 6), width: 24, has_low_melody: true },
    at_least: Finished { small: 880, large: 935, fast: 945 },
  },
  Shelf {
    name: "large choirs",
    songs: 100,
    style: Style { parts: (6, 8), chords: (2, 40) },
    at_least: Finished { small: 0, large: 72, fast: 72 },
  },
  Shelf {
    name: "large choirs that may cross",
    songs: 40,
    style: Style { parts: (6, 8), chords: (2, 8), width: 13, may_cross: true },
    at_least: Finished { small: 0, large: 21, fast: 21 },
  },
  Shelf {
    name: "the largest choirs",
    songs: 40,
    style: Style { parts: (9, 17), chords: (2, 8), width: 7 },
    at_least: Finished { small: 2, large: 14, fast: 15 },
  },
  Shelf {
    name: "many sections",
    songs: 20,
    style: Style { parts: (3, 4), chords: (8000, 12_000) },
    at_least: Finished { small: 15, large: 13, fast: 15 },
  },
  Shelf {
    name: "long songs for large choirs",
    songs: 12,
    style: Style { parts: (6, 8), chords: (1000, 1600), width: 16 },
    at_least: Finished { small: 0, large: 7, fast: 7 },
  },
  Shelf {
    name: "rounds",
    songs: 30,
    style: Style { parts: (3, 6), chords: (1000, 2500), repeats: true },
    at_least: Finished { small: 19, large: 22, fast: 26 },
  },
  Shelf {
    name: "missing and doubled notes",
    songs: 2000,
    style: Style { parts: (2, 6), chords: (1, 12), has_low_melody: true, has_note_rules: true },
    at_least: Finished { small: 1540, large: 1740, fast: 1770 },
  },
  Shelf {
    name: "large choirs that pay dearly for them",
    songs: 100,
    style: Style { parts: (6, 8), chords: (2, 40), most_points: 60, has_note_rules: true },
    at_least: Finished { small: 0, large: 60, fast: 60 },
  },
  Shelf {
    name: "high rewards",
    songs: 200,
    style: Style { parts: (5, 8), chords: (2, 24), has_high_reward: true },
    at_least: Finished { small: 20, large: 165, fast: 168 },
  },
  Shelf {
    name: "gaps in the melody",
    songs: 200,
    style: Style { parts: (4, 7), chords: (2, 24), open_melody: 0.3, is_strict: true },
    at_least: Finished { small: 44, large: 92, fast: 108 },
  },
  Shelf {
    name: "gaps and high rewards, with crossing",
    songs: 100,
    style: Style {
      parts: (4, 6),
      chords: (2, 10),
      may_cross: true,
      open_melody: 0.3,
      has_high_reward: true,
    },
    at_least: Finished { small: 7, large: 74, fast: 75 },
  },
  Shelf {
    name: "rewards between open parts",
    songs: 100,
    style: Style { parts: (5, 8), chords: (2, 16), open_melody: 0.1, has_free_reward: true },
    at_least: Finished { small: 12, large: 84, fast: 85 },
  },
]

data Difference { search: Text }

// Returns 1 if the search finished, and 0 if it gave up.
fn compare<E>(name: Str, plain: Answer?, find: fn() -> Path fails E) -> Int {
  found = find() catch _ { return 0 }
  if answers.of_path(found) != plain { fail Difference { search: name } }
  1
}

fn compare_all(song: Song, edit finished: Finished) {
  // There's no answer if the song is refused for its points.
  plain: Answer? = answers.plain(song) catch _ { none }
  if plain is some(:stuck(_, _, _)) {
    whole: Answer? = answers.whole(song) catch _ { none }
    if whole != plain { fail Difference { search: "whole" } }
  }

  finished.small += compare("small", plain, () => small_search.cheapest_path(song))
  finished.large += compare("large", plain, () => large_search.cheapest_path(song))
  finished.fast += compare("fast", plain, () => search.fast_path(song))
}

fn check(shelf: Shelf, round: Int) -> Bool {
  start = Clock.monotonic()
  var finished = Finished {}
  for seed in round * shelf.songs..(round + 1) * shelf.songs {
    text = songbook.song(shelf.style, seed)
    song = reading.parse(text) catch e { panic("{e.message()}") }
    compare_all(song, edit finished) catch e {
      Console.print("{text}# {shelf.name}, seed {seed}: the {e.search} search differs")
      return false
    }
  }

  Console.print("{shelf.name}: of {shelf.songs}, {finished}, in {Clock.monotonic() - start}")
  least = shelf.at_least
  is_enough =
    finished.small >= least.small and finished.large >= least.large and finished.fast >= least.fast
  if round > 0 or is_enough { return true }

  Console.print("Too many were given up on. Expected at least {least}")
  false
}

// Pass `short` or `long`, for the shelves whose songs have under 1,000 chords or the others. To try
// other songs by hand, follow it with a number above 0. The shelves' counts aren't for those.
fn main() -> u8 {
  is_long = match "{Env.args().first() else panic("pass short or long")}" {
    "short" => false
    "long" => true
    else => panic("pass short or long")
  }

  round = Env.args().get(1)?.to_int() else 0
  chosen = shelves.filter(shelf => (shelf.style.chords.0 >= 1000) == is_long)
  if chosen.all(shelf => check(shelf, round)) { 0 } else { 1 }
}
