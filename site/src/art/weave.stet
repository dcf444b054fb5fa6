// Works out where the hair of a braid goes. Each strand lies in one of three lanes, numbered -1, 0
// and 1 from the left, and has a knot in its lane before and after each crossing.
import ../rules/braid { Braid, Side }
import ../rules/cast { Tale }

pub const center_x = 160
pub const tip_y = 692

const nape_y = 204
const row_height = 30
const lane_width = 24

// A lock is the part of a strand from where it crosses over to where it next does. Each lies on top
// of all the earlier ones, so drawing them in order gets every over and under right. The three that
// grow from the head have a crossing of 0.
pub data Lock { tale: Tale, crossing: Int, path: Text }

pub table lane_of(side: Side) -> Int {
  :left  => -1
  :right => 1
}

pub fn knot_y(knot: Int) -> Int { nape_y + knot * row_height }

pub fn crossing_y(crossing: Int) -> Int { knot_y(crossing) - row_height / 2 }

// Where the unbraided end of a lane hangs.
pub fn loose_x(lane: Int) -> Int { center_x + lane * 56 }

pub fn locks(braid: Braid) -> List<Lock> {
  morning = braid.morning
  var found = [morning.middle(), morning.left(), morning.right()].map(tale => lock(braid, tale, 0))
  for i, crossing in braid.crossings { found.push(lock(braid, crossing.over, i + 1)) }
  found
}

fn lock(braid: Braid, tale: Tale, crossing: Int) -> Lock {
  lanes = lanes_of(braid, tale)
  start = max(crossing - 1, 0)
  var path = if crossing == 0 {
    root(lanes)
  } else {
    "M{point(lanes, start, -1)} L{point(lanes, start, 0)}"
  }

  for knot in start..braid.crossings.size {
    if knot >= crossing and braid.crossings[knot].over == tale {
      return Lock { tale, crossing, path }
    }

    path.add(" C{point(lanes, knot, 12)} {point(lanes, knot + 1, -12)} {point(lanes, knot + 1, 0)}")
  }

  path.add(if braid.is_done() { tied_end(lanes) } else { loose_end(lanes) })
  Lock { tale, crossing, path }
}

fn lanes_of(braid: Braid, tale: Tale) -> List<Int> {
  var lane = if tale == braid.morning.left() {
    -1
  } else if tale == braid.morning.right() {
    1
  } else {
    0
  }

  var lanes: List<Int> = [lane]
  for crossing in braid.crossings {
    if crossing.over == tale { lane = 0 }
    if crossing.under == tale { lane = lane_of(crossing.side) }
    lanes.push(lane)
  }

  lanes
}

// The point that's `down` below a knot, on the line that the strand follows through it. That line
// runs from the knot before to the knot after, which keeps the curve smooth.
fn point(lanes: [Int], knot: Int, down: Int) -> Text {
  drift = lanes[min(knot + 1, lanes.size - 1)] - lanes[max(knot - 1, 0)]
  slope = F64(drift * lane_width) / F64(2 * row_height)
  x = F64(center_x + lanes[knot] * lane_width) + slope * F64(down)
  "{x.to_fixed(1)},{knot_y(knot) + down}"
}

fn root(lanes: [Int]) -> Text {
  "M{center_x + lanes[0] * 34},{nape_y - 44} Q{point(lanes, 0, -12)} {point(lanes, 0, 0)}"
}

fn loose_end(lanes: [Int]) -> Text {
  knot = lanes.size - 1
  (x, y) = (loose_x(lanes[knot]), knot_y(knot))
  " C{point(lanes, knot, 20)} {x},{y + 34} {x},{y + 64}{waves(tip_y - y - 64)} V{tip_y}"
}

// Hair that hangs free sways out and back, as often as there's room for.
fn waves(length: Int) -> Text {
  count = length / 120
  if count == 0 { return "" }
  step = length / count / 4
  " c0,{step} 9,{step} 9,{2 * step} s-9,{step} -9,{2 * step}".repeat(count)
}

fn tied_end(lanes: [Int]) -> Text {
  knot = lanes.size - 1
  " Q{point(lanes, knot, 12)} {center_x + lanes[knot] * 6},{knot_y(knot) + 26}"
}
