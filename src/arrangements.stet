// The search's answer, once plain code has checked it against the song.
part proofs/arrangements

import ./candidates
import ./meaning
import ./paths { Path }
import ./rules { Feature, Rule }
import ./search { Unreachable }
import ./songs { Song }
import ./tally

// What one rule added to the cost.
pub data Charge { rule: Text, count: Int, cost: Int }

pub type Arrangement { pub readonly path: Path, pub readonly charges: List<Charge> }

// Each of the first `beats` has a voicing, and it's one for that kind of beat. So what holds for
// each of the path's voicings holds all through them.
fn covers(song: Song, path: Path, beats: Size) -> Bool {
  path.steps.size == beats <= song.order.size and every at, step in path.steps {
    step < path.voicings.size and path.voicings[step].kind == song.order[at]
  }
}

fn has_only_candidates(song: Song, path: Path) -> Bool {
  claim if result {
    every voicing in path.voicings {
      voicing.kind < song.kinds.size
        and meaning.is_candidate(song, song.kinds[voicing.kind], voicing.pitches)
    }
  }

  path.voicings.all(voicing => {
    voicing.kind < song.kinds.size
      and candidates.is_candidate(song, song.kinds[voicing.kind], voicing.pitches)
  })
}

// Each rule that doesn't forbid is listed, in order, with what it counts and what that comes to.
spec fn lists_the_charges(song: Song, path: Path, some_rules: [Rule], charges: [Charge]) -> Bool {
  rule = some_rules.last() else return charges.is_empty()
  earlier = some_rules[..some_rules.size - 1]
  if rule.verdict is :forbid { return lists_the_charges(song, path, earlier, charges) }
  charge = charges.last() else return false
  charge.rule == rule.text
    and charge.count == meaning.total_count(song, path, rule.feature)
    and charge.cost == meaning.points_of(rule) * charge.count
    and lists_the_charges(song, path, earlier, charges[..charges.size - 1])
}

// The totals that are printed under the singers' lines are those lines' own.
spec fn adds_up(song: Song, path: Path, charges: [Charge]) -> Bool {
  path.cost == meaning.cost(song, path)
    and path.movement == meaning.movement(song, path)
    and lists_the_charges(song, path, song.rules, charges)
    and charges.sum(charge => charge.cost) == path.cost
}

// Returns the path's charges, or none if it has something forbidden or the wrong totals.
fn charges_of(song: Song, path: Path) -> List<Charge>? {
  proved require meaning.is_laid_out(song, path)
  claim if result is not none { meaning.has_nothing_forbidden(song, path) }
  claim if result is some(charges) { adds_up(song, path, charges) }

  // Movement is what a rule on leaps over 0 would count.
  every_part = List.filled_by(song.parts.size, part => Size(part))
  proof leaps_over_zero(song, path, every_part)
  var features = song.rules.map(rule => rule.feature)
  features.push(Feature.leaps_over(0, every_part))
  counts = tally.count(song, path, features)
  if counts[song.rules.size] != path.movement { return none }

  var charges = List<Charge>()
  for index, rule in song.rules {
    invariant lists_the_charges(song, path, song.rules[..index], charges)
    invariant charges.sum(charge => charge.cost) == song.rules[..index].sum(
      done => meaning.points_of(done) * meaning.total_count(song, path, done.feature)
    )

    count = counts[index]
    proof none_anywhere(song, path, rule.feature)
    match rule.verdict {
      :forbid => if count > 0 { return none }
      :charge(points) => charges.push(Charge { rule: rule.text, count, cost: count * points })
      :allow => charges.push(Charge { rule: rule.text, count, cost: 0 })
    }
  }

  if charges.sum(charge => charge.cost) == path.cost { charges } else { none }
}

// Returns the path's charges, or none if it breaks a rule of the song's or has the wrong totals.
fn audit(song: Song, path: Path, beats: Size) -> List<Charge>? {
  claim if result is not none { meaning.is_arrangement(song, path, beats) }
  claim if result is some(charges) { adds_up(song, path, charges) }

  if not covers(song, path, beats) or not has_only_candidates(song, path) { return none }
  charges_of(song, path)
}

pub fn arrange(song: Song) -> Arrangement {
  claim if succeeds { meaning.is_arrangement(song, result.path, song.order.size) }
  claim if succeeds { adds_up(song, result.path, result.charges) }

  // Rules 1, 2, 3 and 8 follow, and are spelled out so that no edit to the above can lose one.
  claim if succeeds {
    every at in 0..song.order.size {
      (beat, voicing) = (song.kinds[song.order[at]], meaning.sung(result.path, at))
      meaning.keeps_fixed_notes(beat, voicing)
        and meaning.is_in_range(song, voicing)
        and (not meaning.has_enough_open_parts(song, beat) or every tone in beat.chord.tones {
          meaning.is_sung(voicing, meaning.class_of(tone))
            or meaning.may_be_missing(song, beat.chord, tone)
        })
    }
  }

  claim if succeeds { meaning.has_nothing_forbidden(song, result.path) }

  // Rule 10, whatever is allowed to be missing.
  claim if succeeds {
    every at in 0..song.order.size {
      meaning.is_on_its_bass(song, song.kinds[song.order[at]].chord, meaning.sung(result.path, at))
    }
  }

  // Rule 4, for each song that the faster searches give up on.
  claim if succeeds {
    search.fast_path(song) returned _
      or meaning.is_unbeaten(song, result.path.cost, result.path.movement)
  }

  // Rule 6: the chord that's named can't be reached, and all those before it can.
  claim if fails Unreachable(stuck) { meaning.is_out_of_reach(song, stuck.beat) }
  claim if fails Unreachable(stuck) { meaning.is_arrangement(song, stuck.so_far, stuck.beat) }

  path = search.cheapest_path(song) catch Unreachable(stuck) {
    _ = audit(song, stuck.so_far, stuck.beat) else panic("the chords before it weren't reached")
    fail stuck
  }

  charges = audit(song, path, song.order.size) else panic("the search's path doesn't fit the song")
  prove every at in 0..song.order.size {
    meaning.is_on_its_bass(song, song.kinds[song.order[at]].chord, meaning.sung(path, at))
  } by {
    on_its_bass(song, path, at)
  }

  Arrangement { path, charges }
}

// Rule 9. `freer` is the song with an `allow` line added, as its rule number `at`. Whatever could
// be sung before still can, at the same cost. So no chord goes out of reach, and the least cost is
// no higher.
pub proof fn allowing_does_no_harm(song: Song, freer: Song, at: Size, path: Path, beats: Size) {
  require freer.parts == song.parts, freer.kinds == song.kinds, freer.order == song.order
  require at < freer.rules.size, freer.rules[at].verdict is :allow
  require song.rules == freer.rules[..at] + freer.rules[at + 1..]
  require meaning.is_arrangement(song, path, beats)
  claim meaning.is_arrangement(freer, path, beats)
  claim meaning.cost(freer, path) == meaning.cost(song, path)

  prove every rule in freer.rules { rule.verdict is :allow or song.rules.has(rule) }
  prove every beat in 0..beats {
    meaning.is_candidate(freer, song.kinds[song.order[beat]], meaning.sung(path, beat))
  }
}
