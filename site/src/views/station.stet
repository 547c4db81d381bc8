// A station that can be pinned by a click, or moved and pinned by a drag or the arrow keys. Its
// name can be moved too.
import page
import ./artwork { StationMarker, StationName }
import ./fingers
import ../drawing/chart { Chart, Station }
import ../drawing/markers { Marker }
import ../drawing/paths
import ../drawing/stretches { step }
import ../rules/grid { Bounds, Point }
import ../rules/name_places { NamePlace }
import ../studio

// A press that wanders fewer pixels than this is still a click.
const drag_threshold = 6.0

// An eighth of a block.
const nudge = step / 4

// Where a press began, and how many units of the paper there were to a pixel. If it was on the
// name, `grip` leads from the name's middle to the pointer.
data Press { pointer: Int, x: F64, y: F64, scale: F64, grip: Point? }

pub view MovableStation(chart: Chart, station: Station) {
  var press: Press? = none
  var target: Point? = none
  var carried: NamePlace? = none
  var was_dragged = false
  live is_pinned = studio.design.is_pinned(station.key)
  live middle = station.marker.bounds().middle()

  // The chart may not have caught up with the name's last move yet.
  live place = @carried else (studio.design.moved_names.get(station.key) else station.label.place)
  live label = if @place == station.label.place {
    station.label
  } else {
    chart.label_at(@place, station.number)
  }

  live is_going_back = @carried is not none
    and @press?.grip is some(grip)
    and @label.is_dropped_on(station.marker.shape(), @label.name_box.middle().plus(grip))

  // A pin leans away from the station's name.
  live pin_tilt = if @label.name_box.low.x > @middle.x {
    -35
  } else if @label.name_box.high.x >= @middle.x and @label.name_box.low.y < @middle.y {
    145
  } else {
    35
  }

  fn grab(pointer: PointerEvent, is_on_name: Bool) {
    fingers.land(pointer)
    if fingers.is_pinching { return }

    // Otherwise the map would pan too.
    pointer.stop_propagation()
    fingers.keep(pointer)
    if pointer.button != 0 { return }
    (at, scale) = on_paper(pointer, chart.sheet()) else return
    grip = if is_on_name { at.minus(@label.name_box.middle()) } else { none }
    @press = Press { pointer: pointer.id, x: pointer.client_x, y: pointer.client_y, scale, grip }
    @was_dragged = false
  }

  fn drag(pointer: PointerEvent) {
    start = copy (@press else return)
    (across, down) = (pointer.client_x - start.x, pointer.client_y - start.y)
    if pointer.id != start.pointer { return }
    fingers.keep(pointer)
    if not @was_dragged and max(across.abs(), down.abs()) < drag_threshold { return }
    @was_dragged = true
    if start.grip is some(grip) {
      // It's measured afresh, since the sheet may have grown for the name that was moved before.
      (at, _) = on_paper(pointer, chart.sheet()) else return
      @carried = @place.moved_to(at.minus(grip).minus(station.site.times(step)))
    } else {
      @target = station.site.plus(Point(snapped(across * start.scale), snapped(down * start.scale)))
    }
  }

  fn let_go() {
    @press = none
    @target = none
    @carried = none
  }

  task yield_to_a_pinch {
    run while fingers.is_pinching

    let_go()
  }

  fn drop() {
    if @target is some(site) { studio.pin(station, site) }
    if @is_going_back {
      studio.put_back_name(station)
    } else if @carried is not none {
      studio.move_name(station, @place)
    }

    let_go()
  }

  fn press_arrow(way: Point, moves_name: Bool) {
    if moves_name {
      studio.move_name(station, @place.moved_to(@place.offset.plus(way.times(nudge))))
    } else {
      // The chart may not have caught up with the last key yet.
      from = studio.design.spot(station.key)?.point else station.site
      studio.pin(station, from.plus(way.times(2)))
    }
  }

  fn press_key(key: KeyEvent) {
    match key.key {
      "Enter" | " " => studio.toggle_pin(station)
      "ArrowLeft" => press_arrow(Point(-1, 0), key.shift)
      "ArrowRight" => press_arrow(Point(1, 0), key.shift)
      "ArrowUp" => press_arrow(Point(0, -1), key.shift)
      "ArrowDown" => press_arrow(Point(0, 1), key.shift)

      // A Mac's Delete key is Backspace.
      "Delete" | "Backspace" => studio.put_back_name(station)
      "Escape" => let_go()
      else => return
    }

    key.prevent_default()
    key.stop_propagation()
  }

  if @target is some(site) {
    <DropGuide
      frame={chart.frame}
      from={@middle}
      to={site.times(step)}
      is_free={studio.design.can_pin(station.key, site)}
    />
  }
  <g
    id="station-{station.number}"
    class="station"
    role="button"
    tabindex="0"
    aria-label={station.name}
    aria-pressed={@is_pinned}
    on.pointerdown={grab(event, false)}
    on.pointermove={drag(event)}
    on.pointerup={drop()}
    on.pointercancel={let_go()}
    on.touchmove={if @press is not none { event.prevent_default() }}
    on.click={if not replace(edit @was_dragged, false) { studio.toggle_pin(station) }}
    on.dblclick={event.stop_propagation()}
    on.keydown={press_key(event)}
  >
    <circle class="halo" cx={@middle.x} cy={@middle.y} r="240"/>
    <circle class="reach" cx={@middle.x} cy={@middle.y} r="240" clip-path="url(#between-names)"/>
    if @is_pinned { <Pin marker={station.marker} tilt={@pin_tilt}/> }
    <StationMarker chart={chart} station={station} label={@label}/>
    <g class="movable" on.pointerdown={grab(event, true)} on.pointermove={}>
      <StationName station={station} label={@label}/>
    </g>
    if @is_going_back {
      <g class="guide"><circle class="landing" cx={@middle.x} cy={@middle.y} r="150"/></g>
    }
  </g>
}

// Its tip goes under the marker's rim. It's tilted clockwise from upright, in degrees.
view Pin(marker: Marker, tilt: Int) {
  live angle = F64(tilt).to_radians()
  live corner = marker.corners.max_by(it => F64(it.x) * @angle.sin() - F64(it.y) * @angle.cos())
    else panic("a marker has corners")

  <path
    class="pin"
    transform="translate({@corner.x} {@corner.y}) rotate({tilt}) translate(0 {35 - marker.radius})"
    d="M0,0 L-66,-120 A76,76 0 1 1 66,-120 Z"
  />
}

// A marker can be grabbed from a little way off, but not through another station's name.
pub view BetweenNames(chart: Chart) {
  live boxes = chart.stations.flat_map(station => station.label.rows.map(row => row.box))

  <clipPath id="between-names">
    <path
      clip-rule="evenodd"
      d={([chart.sheet()] + @boxes).map(box => paths.closed(box.corners())).join(" ")}
    />
  </clipPath>
}

// Where the pointer is on the paper, and how many of its units there are to a pixel.
fn on_paper(pointer: PointerEvent, sheet: Bounds) -> (Point, F64)? {
  map = try page.rect("#map")
  scale = max(F64(sheet.width()) / map.width, F64(sheet.height()) / map.height)
  across = (pointer.client_x - map.x - map.width / 2.0) * scale
  down = (pointer.client_y - map.y - map.height / 2.0) * scale
  (sheet.middle().plus(Point(try across.round().to_int(), try down.round().to_int())), scale)
}

// A distance on the paper, as the nearest even number of steps.
fn snapped(distance: F64) -> Int {
  2 * (distance / F64(2 * step)).round().to_int_clamped(-1000, 1000)
}

// Dots every site, and rings the one that the station would land on.
view DropGuide(frame: Bounds, from: Point, to: Point, is_free: Bool) {
  live area = frame.grown(frame.width())

  <g class="guide" class.refused={not is_free}>
    <pattern
      id="sites"
      patternUnits="userSpaceOnUse"
      x={step}
      y={step}
      width={2 * step}
      height={2 * step}
    >
      <circle class="site" cx={step} cy={step} r="24"/>
    </pattern>
    <rect
      x={@area.low.x}
      y={@area.low.y}
      width={@area.width()}
      height={@area.height()}
      fill="url(#sites)"
    />
    <line x1={from.x} y1={from.y} x2={to.x} y2={to.y}/>
    <circle class="landing" cx={to.x} cy={to.y} r="150"/>
  </g>
}
