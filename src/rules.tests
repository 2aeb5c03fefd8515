fn read(line: Str) -> Rule { parse(line.words().list(), ["S", "A", "T", "B"]) }

test "a rule forbids, charges or rewards" {
  expect read("forbid crossing").verdict == :forbid
  expect read("charge 4294967295 for crossing").verdict == :charge(4_294_967_295)
  expect read("reward  2 for crossing")
    == Rule { verdict: :charge(-2), feature: :spacing(:crossing), text: "reward 2 for crossing" }
}

test "each kind of spacing is read" {
  expect read("forbid gaps over 12").feature == :spacing(:gaps_over(:every_gap, 12))
  expect read("forbid gaps under 1").feature == :spacing(:gaps_under(:every_gap, 1))
  expect read("forbid upper gaps over 9").feature == :spacing(:gaps_over(:upper_gaps, 9))
  expect read("forbid upper gaps under 3").feature == :spacing(:gaps_under(:upper_gaps, 3))
  expect read("forbid spread over 127").feature == :spacing(:spread_over(127))
  expect read("forbid inversions").feature == :spacing(:inversions)
}

test "a note can be missing or doubled" {
  expect read("forbid missing third").feature == :missing(:degree(:third))
  expect read("reward 2 for doubled Gb").feature == :doubled(:named(6))
}

test "a note that's absent, unknown, given an octave or followed by more is refused" {
  start = each("forbid missing", "charge 1 for doubled", "reward 1 for missing", "allow missing")
  expect read(start) fails :no_note
  expect read("{start} tenth") fails :unknown_note("tenth")
  expect read("{start} F#4") fails :unknown_note("F#4")
  expect read("{start} in A") fails :unknown_note("in")
  expect read("{start} third in A") fails :after_note("in")
  expect read("{start} third fifth") fails :after_note("fifth")
}

test "only a missing note can be allowed" {
  expect read("allow missing F#")
    == Rule { verdict: :allow, feature: :missing(:named(6)), text: "allow missing F#" }
  expect read(
    each("allow", "allow doubled third", "allow crossing", "allow fifth")
  ) fails :bad_allowance
}

test "a rule on movement covers the parts that it names, or else all" {
  expect read("forbid leaps over 7").feature == :leaps_over(7, [0, 1, 2, 3])
  expect read("forbid leaps over 0 in T A T").feature == :leaps_over(0, [1, 2])
  expect read("forbid parallel fifths in B S").feature == :parallel(:fifths, [0, 3])
}

test "a mistake in a rule is refused" {
  expect read("charge for crossing") fails :bad_shape
  expect read("charge -1 for crossing") fails :bad_points("-1")
  expect read("charge 4294967296 for crossing") fails :bad_points("4294967296")
  expect read("forbid leaps over 128") fails :bad_semitones("128")
  expect read(each("forbid", "forbid leaps", "forbid leaps over 2 A")) fails :unknown_feature
  expect read("forbid parallel ninths") fails :unknown_interval("ninths")
  expect read("forbid leaps over 2 in X") fails :unknown_part("X")
  expect read("forbid crossing in S A") fails :parts_not_allowed
  expect read(each("forbid leaps over 2 in", "forbid parallel thirds in S S")) fails :too_few_parts
  expect read("reward 1 for leaps over 2") fails :rewarded_leaps
}
