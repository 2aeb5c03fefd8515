import ./rows { lanes }

// A table for one part, whose pitches are 0, 1, 2 and so on.
fn numbered(count: Size) -> Voicings {
  var table = Voicings.new(1)
  for pitch in 0..count { table.append([[u8(pitch); lanes]], 1) }
  table
}

test "no path is lost when voicings are forgotten" (layers: List<List<u8>>) {
  var trail = Trail.new(numbered(40))
  var paths = List.filled_by(40, pitch => List.filled(1, u8(pitch)))
  for choices in layers {
    if choices.is_empty() { continue }
    parents = choices.first_items(128).map(choice => Size(choice % paths.size))
    paths = List.filled_by(parents.size, at => paths[parents[at]] + [u8(at)])
    trail.extend(numbered(parents.size), parents)
  }

  for last, path in paths {
    expect trail.path_to(last).map(pitches => pitches[0]) == path
  }
}

test "only one voicing of each chord is kept from before the paths merged" {
  var trail = Trail.new(numbered(3))
  trail.extend(numbered(3), [2, 1, 0])
  trail.extend(numbered(3), [0, 1, 2])
  expect trail.layers.map(layer => layer.voicings.count) == [3, 3, 3]
  trail.extend(numbered(3), [1, 1, 1])
  expect trail.layers.map(layer => layer.voicings.count) == [1, 1, 1, 3]
}
