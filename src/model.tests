// A slow and obvious voicer, which the tests compare the real one with. It shares nothing with that
// but the parsed song.
import ./chords { Selector }
import ./rules { Feature, Interval, Spacing, Verdict }
import ./songs { Beat, Song }

pub type Voicing = List<Int>

pub fn classes(beat: Beat) -> List<Int> {
  beat.chord.tones.map(tone => (tone.fifths * 7).floor_mod(12))
}

// The note after the slash, or else the root if inversions are forbidden.
pub fn required_bass(song: Song, beat: Beat) -> Int? {
  if beat.chord.bass is some(bass) { return (bass.fifths * 7).floor_mod(12) }
  if song.rules.any(rule => rule.text == "forbid inversions") { classes(beat)[0] } else { none }
}

// The classes of the chord's tones that a NOTE fits, going by their names.
pub fn selected(beat: Beat, selector: Selector) -> List<Int> {
  letters = beat.chord.tones.map(tone => Int(tone.name()[0]))
  var found = List<Int>()
  for at, class in classes(beat) {
    word = ["root", "second", "third", "fourth", "fifth", "sixth", "seventh"][(letters[at]
        - letters[0] + 7)
      % 7]
    semitones = (class - classes(beat)[0] + 12) % 12
    is_altered = (word == "root" and semitones != 0) or (word == "fifth" and semitones != 7)
    fits = match selector {
      :named(wanted) => class == wanted
      :degree(degree) => degree.name == word and not is_altered
    }

    if fits { found.push(class) }
  }

  found
}

// Every chord tone is sung, or else no free part could add one: each is alone on its tone.
fn is_fully_dealt(beat: Beat, voicing: Voicing) -> Bool {
  if classes(beat).all(class => voicing.any(pitch => pitch % 12 == class)) { return true }
  for part, pitch in voicing {
    is_doubled = voicing.count(other => other % 12 == pitch % 12) > 1
    if beat.fixed[part] is none and is_doubled { return false }
  }

  true
}

// A free part doubles a fixed required bass as the lowest pitch, and the rest are fully dealt. It's
// below every fixed note, or else in unison with one that's listed before it.
fn doubles_the_bass(song: Song, beat: Beat, voicing: Voicing) -> Bool {
  bass = required_bass(song, beat) else return false
  fixed = beat.fixed.filter_map(note => note.map(named => Int(named.pitch)))
  if not fixed.any(pitch => pitch % 12 == bass) { return false }

  for part, own in voicing {
    if beat.fixed[part] is not none or own % 12 != bass or voicing.min() != own { continue }
    is_below = fixed.all(pitch => own < pitch)
    joins = beat.fixed[..part].any(note => note is some(named) and named.pitch == own)
    others = Beat { ..beat, fixed: beat.fixed[..part] + beat.fixed[part + 1..] }
    if (is_below or joins) and is_fully_dealt(others, voicing[..part] + voicing[part + 1..]) {
      return true
    }
  }

  false
}

pub fn allowed_missing(song: Song, beat: Beat) -> List<Int> {
  song.rules.flat_map(rule => match rule.feature {
    :missing(selector) if rule.text.starts_with("allow") => selected(beat, selector)
    else => List<Int>()
  })
}

pub fn candidates(song: Song, beat: Beat) -> List<Voicing> {
  tones = classes(beat)
  var all: List<Voicing> = [[]]
  for index, part in song.parts {
    in_range =
      List.filled_by(128, pitch => Int(pitch)).filter(pitch => part.low <= pitch <= part.high)
    followed = in_range.filter(
      pitch => part.descants.all(descant => descant.low <= pitch + 12 <= descant.high)
    )

    allowed = followed.filter(pitch => match beat.fixed[index] {
      some(fixed) => pitch == fixed.pitch
      none => tones.has(pitch % 12)
    })

    all = all.flat_map(start => allowed.map(pitch => start + [pitch]))
  }

  spare = allowed_missing(song, beat)
  all.filter(voicing => {
    left_out = tones.filter(class => voicing.all(pitch => pitch % 12 != class))
    is_fully_dealt(beat, voicing)
      or doubles_the_bass(song, beat, voicing)
      or left_out.all(class => spare.has(class))
  })
}

fn count_spacing(spacing: Spacing, beat: Beat, voicing: Voicing) -> Int {
  sorted = voicing.sorted()
  gaps = List.filled_by(sorted.size - 1, at => sorted[at + 1] - sorted[at])
  upper_gaps = gaps.last_items(max(gaps.size - 1, 0))
  match spacing {
    :gaps_over(:every_gap, limit) => gaps.sum(gap => max(gap - limit, 0))
    :gaps_over(:upper_gaps, limit) => upper_gaps.sum(gap => max(gap - limit, 0))
    :gaps_under(:every_gap, limit) => gaps.sum(gap => max(limit - gap, 0))
    :gaps_under(:upper_gaps, limit) => upper_gaps.sum(gap => max(limit - gap, 0))
    :spread_over(limit) => max(gaps.sum() - limit, 0)
    :crossing => List.filled_by(voicing.size - 1, at => Int(voicing[at] < voicing[at + 1])).sum()
    :inversions => Int(beat.chord.bass is none and sorted[0] % 12 != classes(beat)[0])
  }
}

fn count_in_voicing(feature: Feature, beat: Beat, voicing: Voicing) -> Int {
  match feature {
    :spacing(spacing) => count_spacing(spacing, beat, voicing)
    :missing(selector) =>
      selected(beat, selector).count(class => voicing.all(pitch => pitch % 12 != class))
    :doubled(selector) => {
      sung = voicing.map(pitch => pitch % 12).filter(class => selected(beat, selector).has(class))
      sung.size - Set.of(sung).size
    }
    :leaps_over(_, _) | :parallel(_, _) => 0
  }
}

// A cost is none for what's forbidden.
fn cost(verdict: Verdict, count: Int) -> Int? {
  match verdict {
    :forbid => if count > 0 { none } else { 0 }
    :charge(points) => points * count
    :allow => 0
  }
}

pub fn voicing_cost(song: Song, beat: Beat, voicing: Voicing) -> Int? {
  if beat.chord.bass is some(bass) and ((try voicing.min()) - bass.fifths * 7) % 12 != 0 {
    return none
  }

  price(song, beat, voicing)
}

pub fn price(song: Song, beat: Beat, voicing: Voicing) -> Int? {
  var total = 0
  for rule in song.rules {
    total += try cost(rule.verdict, count_in_voicing(rule.feature, beat, voicing))
  }

  total
}

fn interval_name(a: Int, b: Int) -> Str {
  names =
    "octaves seconds seconds thirds thirds fourths tritones fifths sixths sixths sevenths sevenths"
  names.words().list()[(a - b).abs() % 12]
}

fn count_parallels(interval: Interval, parts: [Size], from: Voicing, to: Voicing) -> Int {
  parts.sum(
    a => parts.count(
      b => a < b
        and (to[a] - from[a]) * (to[b] - from[b]) > 0
        and interval_name(from[a], from[b]) == interval.name
        and interval_name(to[a], to[b]) == interval.name
    )
  )
}

pub fn move_cost(song: Song, from: Voicing, to: Voicing) -> Int? {
  var total = 0
  for rule in song.rules {
    count = match rule.feature {
      :spacing(_) | :missing(_) | :doubled(_) => 0
      :leaps_over(limit, parts) => parts.sum(part => max((to[part] - from[part]).abs() - limit, 0))
      :parallel(interval, parts) => count_parallels(interval, parts, from, to)
    }

    total += try cost(rule.verdict, count)
  }

  total
}

pub fn movement(from: Voicing, to: Voicing) -> Int {
  List.filled_by(from.size, part => (to[part] - from[part]).abs()).sum()
}

// Tuples compare by cost first, and then by movement.
pub type Outcome = best((Int, Int)) | stuck_at(Int)

// Tries every move from every voicing that has been reached.
pub fn solve(song: Song) -> Outcome {
  var reached = List<(Voicing, Int, Int)>()
  for at in 0..song.order.size {
    beat = song.beat(at)
    var next = List<(Voicing, Int, Int)>()
    for to in candidates(song, beat) {
      price = voicing_cost(song, beat, to) else continue
      var ways = reached.filter_map(
        ((from, cost_so_far, moved)) => move_cost(song, from, to)
          .map(step => (cost_so_far + step, moved + movement(from, to)))
      )

      if at == 0 { ways.push((0, 0)) }
      if ways.min() is some(way) { next.push((to, way.0 + price, way.1)) }
    }

    if next.is_empty() { return :stuck_at(at) }
    reached = next
  }

  :best(reached.map(end => (end.1, end.2)).min() else panic("a song has a chord"))
}

// A path's cost and movement, or none if it isn't allowed.
pub fn judge(song: Song, path: [Voicing]) -> (Int, Int)? {
  if path.size != song.order.size { return none }

  var total = 0, moved = 0
  for at in 0..song.order.size {
    beat = song.beat(at)
    if not candidates(song, beat).has(path[at]) { return none }
    total += try voicing_cost(song, beat, path[at])
    if at > 0 {
      total += try move_cost(song, path[at - 1], path[at])
      moved += movement(path[at - 1], path[at])
    }
  }

  (total, moved)
}
