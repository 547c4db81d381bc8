// A river that winds across the map from west to east, keeping clear of stations and their names.
import random
import ./clutter { Clutter }
import ./stretches { step }
import ../rules/grid { Bounds, Point }

pub const width = 250

// How many steps of the river its name takes up.
pub const name_steps = 3

const bend_cost = 5

// `slope` is -1 where the river runs up the page, 0 where it's level and 1 where it runs down.
pub data River { course: List<Point>, name_at: Point, name_slope: Int }

pub fn River.new(frame: Bounds, clutter: Clutter, seed: Int) -> River {
  course = cheapest_course(frame, clutter, random.new(seed).float() * 6.28)
  reaches = List.filled_by(course.size - name_steps, i => course[i..i + name_steps + 1].list())
  reach =
    reaches.min_by(it => naming_cost(it, frame, clutter)) else panic("a frame is wider than a name")
  River { course, name_at: Bounds.around(reach).middle(), name_slope: reach[1].toward(reach[2]).y }
}

// The course, carried on level both ways, for a window that's wider than the map.
pub fn River.to_the_horizon(self) -> List<Point> {
  far = Point(2 * @course.size * step, 0)
  [@course[0].minus(far)] + @course + [@course[@course.size - 1].plus(far)]
}

// The cheapest way that has been found to some point, and its slope there.
data Flow { course: List<Point>, slope: Int, cost: Int }

// Works eastward a column at a time, keeping the cheapest flow for each height and slope.
fn cheapest_course(frame: Bounds, clutter: Clutter, phase: F64) -> List<Point> {
  top = (frame.low.y + step).ceil_div(step)
  bottom = (frame.high.y - step).floor_div(step)
  source = frame.low.x.floor_div(step)
  var flows = List.filled_by(bottom - top + 1, i => Flow {
    course: [Point(source, top + i).times(step)],
    slope: 0,
    cost: 0,
  })

  for _ in source..frame.high.x.ceil_div(step) {
    var onward = Map<(Int, Int), Flow>()
    for flow in flows {
      from = flow.course[flow.course.size - 1]
      for slope in max(-1, flow.slope - 1)..=min(1, flow.slope + 1) {
        to = from.plus(Point(step, slope * step))
        if to.y < top * step or to.y > bottom * step { continue }
        cost = flow.cost
          + (slope - flow.slope).abs() * bend_cost
          + straying(to, frame, phase)
          + flooding(from, to, clutter)
        if onward.get((to.y, slope)) is some(rival) and rival.cost <= cost { continue }
        onward[(to.y, slope)] = Flow { course: flow.course + [to], slope, cost }
      }
    }

    flows = onward.values()
  }

  (flows.min_by(flow => flow.cost) else panic("a frame is taller than a river")).course
}

// Left to itself, the river follows a wave through the middle of the map.
fn straying(point: Point, frame: Bounds, phase: F64) -> Int {
  wave = (phase + F64(point.x) / 1100.0).sin() * F64(frame.height()) / 5.0
  ((F64(point.y - frame.middle().y) - wave).abs() / 170.0).to_int_clamped(0, 1000)
}

fn flooding(from: Point, to: Point, clutter: Clutter) -> Int {
  [Bounds.around([from, to]).middle(), to].sum(it => 3 * clutter.cost_near(it, width * 3 / 5))
}

// The name wants a straight, clear reach that's well inside the frame, and a level one if possible.
fn naming_cost(reach: [Point], frame: Bounds, clutter: Clutter) -> Int {
  var cost = 0
  for i in 1..reach.size {
    way = reach[i - 1].toward(reach[i])
    cost += flooding(reach[i - 1], reach[i], clutter)
      + flooding(reach[i], reach[i - 1], clutter)
      + way.y.abs()
    if way != reach[1].toward(reach[2]) { cost += 200 }
  }

  cost + 300 * reach.count(point => not frame.has(point))
}
