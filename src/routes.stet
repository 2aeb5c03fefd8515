// The tolls for one move, with those for parallels between open parts.
//
// Parts move one at a time, so by the time that the second of a pair moves, only the first one's
// new pitch is known. If the pair is linked, the second pays the least that their parallels could
// cost, wherever the first came from. To make that exact, the first is watched: the move is split
// into routes, one for each pitch that it could come from.
import ./bounds { Bound }
import ./grids { Grid }
import ./halves { most_choices }
import ./paths { Unsuited }
import ./rows { Row, lanes }
import ./tolls { PairTolls, Sources, Toller, Tolls, narrow, narrow_row }

// For each part, the pick that it moves from, or `anywhere`.
pub type Route = Row

const anywhere: u8 = 255

// Each allowed move is on just one route, and costs at least its tolls there.
pub data Routes<B> { tolls: Tolls<B>, links: List<PairTolls>, all: List<Route> }

// Each route takes as long as a whole move.
const most_routes = 64

// The routes that watch the first part of each pair, unless there are over `limit`.
fn routes_for(pairs: [PairTolls], from: Grid, limit: Int) -> List<Route>? {
  var all: List<Route> = [[anywhere; lanes]]
  for pair in pairs {
    if all[0][pair.first] != anywhere { continue }
    all = all.flat_map(route => List.filled_by(from.voice(pair.first).choices.size, pick => {
      var own = route
      own[pair.first] = u8(pick)
      own
    }))

    if all.size > limit { return none }
  }

  all
}

// How to treat a pair of open parts that has a reward.
pub type Rewards =
  | assumed             // It's taken to earn its reward at every move.
  | linked(limit: Int)  // It's watched too, if the move then has at most this many routes.

// A pair with a forbidden parallel is always linked and watched, or `carry` couldn't tell just
// which voicings are reached.
pub fn Routes.new<B: Bound>(toller: Toller, from: Grid, to: Grid, rewards: Rewards) -> Routes<B> {
  links = toller.pairs.filter(
    pair => (pair.is_forbidden or (rewards is :linked(_) and pair.best < 0))
      and pair.is_open(from, to)
  )
  all_watched = match rewards {
    :assumed => none
    :linked(limit) => routes_for(links, from, min(limit, most_choices))
  }

  all = all_watched
    else routes_for(links.filter(pair => pair.is_forbidden), from, most_routes)
    else fail Unsuited {}
  Routes { tolls: narrow<B>(toller.tolls(from, to), from, to), links, all }
}

// For the first beat, which has no move into it.
pub fn Routes.empty<B>() -> Routes<B> {
  Routes { tolls: Tolls<B> { base: 0, by_part: [] }, links: [], all: [] }
}

// A part's own tolls to one of its choices.
pub inline fn Routes.row<B: Bound>(self, route: Route, part: Size, choice: Size) -> Sources<B> {
  (pick, own) = (route[part], @tolls.by_part[part][choice])
  if pick == anywhere { return own }

  var row = [B.barred; most_choices]
  row[pick] = own[pick]
  row
}

// What a link adds to its second part's tolls, if the two move to these choices.
pub inline fn link_row<B: Bound>(
  pair: PairTolls,
  route: Route,
  from: Grid,
  to: Grid,
  first_choice: Size,
  second_choice: Size,
) -> Sources<B> {
  (pick, origins) = (Int(route[pair.first]), from.voice(pair.first).choices)
  tolls = pair.least_row(
    if pick == anywhere { origins[..] } else { origins[pick..pick + 1] },
    to.voice(pair.first).choices[first_choice],
    from.voice(pair.second).padded,
    to.voice(pair.second).choices[second_choice],
  )

  narrow_row(tolls, B.cap)
}

// Each part's tolls to the voicing that has these picks.
pub inline fn Routes.rows_to<B: Bound>(
  self,
  route: Route,
  from: Grid,
  to: Grid,
  picks: Row,
) -> [Sources<B>; lanes] {
  var tolls = [[B.barred; most_choices]; lanes]
  for part in 0..@tolls.by_part.size { tolls[part] = @row(route, part, picks[part]) }
  for pair in @links {
    more = link_row<B>(pair, route, from, to, picks[pair.first], picks[pair.second])
    var sums = tolls[pair.second]
    for k in 0..most_choices { sums[k] = sums[k].plus(more[k]) }
    tolls[pair.second] = sums
  }

  tolls
}
