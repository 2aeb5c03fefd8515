// The cheapest path to each voicing of the latest chord. Those paths soon merge as they go back, so
// the trail forgets the voicings that none of them passes through, and stays small in a long song.
import ./voicings { Voicings }

data Layer {
  voicings: Voicings,
  parents: List<Size>,  // For each voicing, the one before it, in the layer before.
}

pub type Trail { layers: List<Layer> } where layers.size > 0

pub fn Trail.new(take first: Voicings) -> Trail {
  claim result.latest() == first

  parents = List.filled(first.count, Size(0))  // These are never followed.
  Trail { layers: [Layer { voicings: first, parents }] }
}

pub fn Trail.latest(self) -> read Voicings { @layers[@layers.size - 1].voicings }

// Drops the voicings that aren't among `parents`, and renumbers `parents` to match. Returns whether
// there were any.
fn Layer.keep_only(edit self, edit parents: [Size]) -> Bool {
  var is_used = List.filled(@voicings.count, false)
  for parent in parents { is_used[parent] = true }
  if not is_used.has(false) { return false }

  var new_position = List<Size>(), kept_parents = List<Size>()
  for voicing, parent in @parents {
    new_position.push(kept_parents.size)
    if is_used[voicing] { kept_parents.push(parent) }
  }

  for edit parent in parents { parent = new_position[parent] }
  @voicings = @voicings.filter(is_used)
  @parents = kept_parents
  true
}

pub fn Trail.extend(edit self, take next: Voicings, take parents: List<Size>) {
  require parents.size == next.count
  claim @latest() == next

  @layers.push(Layer { voicings: next, parents })
  for at in reverse 1..@layers.size {
    changed = @layers.edit_two(
      at - 1,
      at,
      (edit earlier, edit later) => earlier.keep_only(edit later.parents),
    )
    if not changed { break }
  }
}

// The pitches at each chord, on the path that ends with one of the latest voicings.
pub fn Trail.path_to(self, last: Size) -> List<List<u8>> {
  var path = List<List<u8>>(), voicing = last
  for _, layer in reverse @layers {
    path.push(layer.voicings.pitches(voicing))
    voicing = layer.parents[voicing]
  }

  path.reverse()
  path
}
