// The composer's preferences, and the lines that she writes them in.
import ./chords { Selector }

pub type Semitones = u8 where it <= 127

// Each kind of interval covers some sizes in semitones, once whole octaves are taken away.
pub table Interval | smallest: u8 | largest: u8 {
  octaves          | 0            | 0
  seconds          | 1            | 2
  thirds           | 3            | 4
  fourths          | 5            | 5
  tritones         | 6            | 6
  fifths           | 7            | 7
  sixths           | 8            | 9
  sevenths         | 10           | 11
}

// Whether two parts move the same way, and are this interval apart before and after.
pub inline fn Interval.is_parallel(self, from: (u8, u8), to: (u8, u8)) -> Bool {
  before = (max(from.0, from.1) - min(from.0, from.1)) % 12
  after = (max(to.0, to.1) - min(to.0, to.1)) % 12
  is_alike = ((from.0 < to.0) & (from.1 < to.1)) | ((from.0 > to.0) & (from.1 > to.1))
  is_alike & (@smallest <= min(before, after)) & (max(before, after) <= @largest)
}

// A gap lies between two neighboring pitches, whoever sings them. The upper gaps are all but the
// lowest.
pub type Gaps = every_gap | upper_gaps

// Something about how a voicing's pitches lie.
pub type Spacing =
  | gaps_over(Gaps, Semitones)   // each semitone too many
  | gaps_under(Gaps, Semitones)  // each semitone too few
  | spread_over(Semitones)       // each semitone too many, from the lowest pitch to the highest
  | crossing                     // each part that's above the one listed just before it
  | inversions                   // a chord with no slash whose lowest note isn't its root

// Something that a rule counts. The first three are found in a single voicing, and the others in a
// move. Parts are given by their positions, in order and without repeats.
pub type Feature =
  | spacing(Spacing)
  | missing(Selector)                         // each such tone that nobody sings
  | doubled(Selector)                         // each part after the first that sings such a tone
  | leaps_over(Semitones, parts: List<Size>)  // each semitone too many
  | parallel(Interval, parts: List<Size>)     // each pair of parts that move together

// A reward is a negative charge. Only a missing note can be allowed, which adds candidates and
// costs nothing.
pub type Verdict = forbid | charge(Int) | allow

pub data Rule {
  verdict: Verdict,
  feature: Feature,
  text: Text,  // As she wrote it.
}

// What `parse` makes sure of, and the searches rely on.
pub fn Rule.suits(self, part_count: Size) -> Bool {
  match @feature {
    :spacing(_) | :missing(_) | :doubled(_) => true
    :leaps_over(_, parts) =>
      parts.size <= part_count and not (@verdict is :charge(points) and points < 0)
    :parallel(_, parts) => parts.size <= part_count
  }
}

pub type RuleError =
  | bad_shape
  | bad_allowance
  | bad_points(Text)
  | bad_semitones(Text)
  | unknown_feature
  | unknown_interval(Text)
  | unknown_part(Text)
  | no_note
  | unknown_note(Text)
  | after_note(Text)
  | parts_not_allowed
  | too_few_parts
  | rewarded_leaps

const expected_note = "expected root, second, third, fourth, fifth, sixth, seventh, ninth "
  + "or a note's name with no octave, such as F#"

pub fn RuleError.message(self) -> Text {
  match self {
    :bad_shape => "expected 'forbid ...', 'charge POINTS for ...' or 'reward POINTS for ...'"
    :bad_allowance => "expected 'allow missing NOTE', as in 'allow missing fifth'"
    :bad_points(word) => "points are a whole number from 0 to {u32.max_value()}, not '{word}'"
    :bad_semitones(word) => "semitones are a whole number from 0 to 127, not '{word}'"
    :unknown_feature => "expected 'leaps over N', 'parallel INTERVAL', '[upper] gaps over N', "
      + "'[upper] gaps under N', 'spread over N', 'crossing', 'inversions', 'missing NOTE' "
      + "or 'doubled NOTE'"
    :unknown_interval(word) =>
      "'{word}' isn't one of {Interval.all.map(interval => interval.name).join(", ")}"
    :unknown_part(word) => "there's no part named '{word}'"
    :no_note => expected_note
    :unknown_note(word) => "{expected_note}, not '{word}'"
    :after_note(word) => "expected the line to end after its note, not to go on with '{word}'"
    :parts_not_allowed => "only a rule on leaps or parallels can name parts"
    :too_few_parts => "'in' needs a part for leaps, and two different parts for parallels"
    :rewarded_leaps => "leaps can be forbidden or charged for, but not rewarded"
  }
}

fn parse_points(word: Str) -> Int {
  number = word.parse_digits(10) else fail RuleError.bad_points(word)
  u32.of(number) else fail RuleError.bad_points(word)
}

fn parse_semitones(word: Str) -> Semitones {
  number = word.parse_digits(10) else fail RuleError.bad_semitones(word)
  Semitones.of(number) else fail RuleError.bad_semitones(word)
}

fn parse_spacing(words: [Str]) -> Spacing {
  match words {
    ["gaps", "over", size] => :gaps_over(:every_gap, parse_semitones(size))
    ["gaps", "under", size] => :gaps_under(:every_gap, parse_semitones(size))
    ["upper", "gaps", "over", size] => :gaps_over(:upper_gaps, parse_semitones(size))
    ["upper", "gaps", "under", size] => :gaps_under(:upper_gaps, parse_semitones(size))
    ["spread", "over", size] => :spread_over(parse_semitones(size))
    ["crossing"] => :crossing
    ["inversions"] => :inversions
    else => fail RuleError.unknown_feature
  }
}

// Reads the words after `missing` or `doubled`.
fn parse_selector(words: [Str]) -> Selector {
  word = words.first() else fail RuleError.no_note
  selector = chords.parse_selector(word) else fail RuleError.unknown_note(word)
  if words.size > 1 { fail RuleError.after_note(words[1]) }
  selector
}

// Reads `in Alto Tenor`. No words at all stand for every part.
fn parse_parts(words: [Str], part_names: [Text], at_least: Int) -> List<Size> {
  if words.is_empty() { return List.filled_by(part_names.size, part => part) }
  if words[0] != "in" { fail RuleError.unknown_feature }

  var parts = List<Size>()
  for word in words[1..] {
    part = part_names.find_where(name => name == word) else fail RuleError.unknown_part(word)
    parts.push_unique(part)
  }

  if parts.size < at_least { fail RuleError.too_few_parts }
  parts.sorted()
}

fn parse_feature(words: [Str], part_names: [Text]) -> Feature {
  match words {
    ["leaps", "over", size, ..] =>
      :leaps_over(parse_semitones(size), parse_parts(words[3..], part_names, 1))
    ["parallel", name, ..] => {
      interval = Interval.from_name(name) else fail RuleError.unknown_interval(name)
      :parallel(interval, parse_parts(words[2..], part_names, 2))
    }
    ["missing", ..] => :missing(parse_selector(words[1..]))
    ["doubled", ..] => :doubled(parse_selector(words[1..]))
    else => {
      end = words.find("in") else words.size
      spacing = parse_spacing(words[..end])
      if end < words.size { fail RuleError.parts_not_allowed }
      :spacing(spacing)
    }
  }
}

pub fn parse(words: [Str], part_names: [Text]) -> Rule {
  (verdict, feature_at) = match words {
    ["forbid", ..] => (Verdict.forbid, 1)
    ["charge", points, "for", ..] => (Verdict.charge(parse_points(points)), 3)
    ["reward", points, "for", ..] => (Verdict.charge(-parse_points(points)), 3)
    ["allow", "missing", ..] => (Verdict.allow, 1)
    ["allow", ..] => fail RuleError.bad_allowance
    else => fail RuleError.bad_shape
  }

  feature = parse_feature(words[feature_at..], part_names)

  // The search relies on a longer leap never costing less than a shorter one.
  if feature is :leaps_over(_, _) and words[0] == "reward" { fail RuleError.rewarded_leaps }
  Rule { verdict, feature, text: words.join(" ") }
}
