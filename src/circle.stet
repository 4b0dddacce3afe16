// The circle's spots and arcs. Its spots are numbered clockwise from 1 to its size, and the last is
// next to the first.

// The spots from `first` clockwise to `last`, including both. If `last` is the smaller, the arc
// passes the point where the numbering wraps.
pub data Arc { first: Int, last: Int }

pub Arc is Shown {
  fn text(self) -> Text {
    if @first == @last { "{@first}" } else { "{@first}-{@last}" }
  }
}

pub fn Arc.covers(self, spot: Int) -> Bool {
  claim result == @passes(spot)

  if @first <= @last { @first <= spot <= @last } else { spot >= @first or spot <= @last }
}

// This is `covers` for claims. An arc that wraps leaves out just the spots between its ends.
pub spec fn Arc.passes(self, spot: Int) -> Bool {
  if @last < @first { not (@last < spot < @first) } else { @first <= spot <= @last }
}

pub spec fn Arc.is_on(self, size: Int) -> Bool { 1 <= @first <= size and 1 <= @last <= size }

// Goes once round the circle, and lists the spots that any of the arcs passes.
pub spec fn walk(size: Int, arcs: [Arc]) -> [Int] {
  range_list(1, size + 1).filter(spot => arcs.any(arc => arc.passes(spot)))
}

// Counts the clockwise steps from one spot to another.
pub spec fn steps(size: Int, from: Int, to: Int) -> Int {
  if to >= from { to - from } else { size - from + to }
}

pub proof fn an_arc_is_a_clockwise_walk(size: Int, arc: Arc, spot: Int) {
  require 1 <= arc.first <= size and 1 <= arc.last <= size and 1 <= spot <= size
  claim arc.covers(spot) == (steps(size, arc.first, spot) <= steps(size, arc.first, arc.last))
}

// Lists the spots that any of the arcs covers, in order and once each.
pub fn spots_of(size: Size, arcs: [Arc]) -> List<Int> {
  claim result == walk(size, arcs)
  claim every spot: Int {
    result.has(spot) == (1 <= spot <= size and arcs.any(arc => arc.covers(spot)))
  }

  all_spots(size).filter(spot => arcs.any(arc => arc.covers(spot)))
}

pub fn all_spots(size: Size) -> List<Int> {
  claim result == range_list(1, size + 1)
  claim every spot: Int { result.has(spot) == (1 <= spot <= size) }

  List.filled_by(size, index => index + 1)
}

pub fn next_spot(size: Size, spot: Int) -> Int {
  if spot >= size { 1 } else { spot + 1 }
}

pub fn previous_spot(size: Size, spot: Int) -> Int {
  if spot <= 1 { size } else { spot - 1 }
}

// Joins spots into the fewest arcs that cover just those.
pub fn arcs_of(size: Size, spots: [Int]) -> List<Arc> {
  claim every spot in 1..=size {
    spots.has(spot) == any arc in result { arc.passes(spot) }
  }

  var arcs = List<Arc>()
  for spot in 1..size + 1 {
    invariant every arc in arcs { 1 <= arc.first <= arc.last < spot }
    invariant every i in 1..arcs.size { arcs[0].last < arcs[i].first }

    if not spots.has(spot) { continue }
    if edit arcs.last() is some(arc) and arc.last == spot - 1 {
      arc.last = spot
    } else {
      arcs.push(Arc { first: spot, last: spot })
    }
  }

  if arcs.size > 1 and arcs[0].first == 1 and arcs[arcs.size - 1].last == size {
    after_wrap = arcs.remove(0)
    arcs[arcs.size - 1].last = after_wrap.last
  }

  arcs
}

// Returns an arc of `length` spots, of which `lead` come before `spot`.
pub fn arc_around(size: Size, spot: Int, length: Size, lead: Size) -> Arc {
  require 1 <= spot <= size and lead < length <= size
  claim result.covers(spot)
  claim 1 <= result.first <= size and 1 <= result.last <= size
  claim steps(size, result.first, result.last) == length - 1

  first = spot - lead
  last = first + length - 1
  Arc {
    first: if first < 1 { first + size } else { first },
    last: if last > size { last - size } else { last },
  }
}
