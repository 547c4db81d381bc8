// A station that can be pinned by a click, or moved and pinned by a drag or the arrow keys. Its
// name can be moved too.
import page
import ./artwork { StationMarker, StationName }
import ./fingers
import ./gesture { Gesture, Grip, Press }
import ./station_keys { press_key }
import ../drawing/chart { Chart, Station }
import ../drawing/labels { Label }
import ../drawing/markers { Marker }
import ../drawing/paths
import ../drawing/stretches { step }
import ../rules/grid { Bounds, Point }
import ../studio

pub view MovableStation(chart: Chart, station: Station) {
  var gesture = Gesture.idle
  live landing = @gesture.landing()
  live is_pinned = studio.design.is_pinned(station.key)
  live middle = station.marker.bounds().middle()

  // The chart may not have caught up with the name's last move yet.
  live place =
    @landing.place else (studio.design.moved_names.get(station.key) else station.label.place)
  live label = if @place == station.label.place {
    station.label
  } else {
    chart.label_at(@place, station.number)
  }

  live is_going_back = @landing.place is not none
    and @gesture.press()?.grip is some(:name(grip))
    and @label.is_dropped_on(station.marker.shape(), @label.name_box.middle().plus(grip))

  fn grab(pointer: PointerEvent, is_on_name: Bool) {
    fingers.land(pointer)
    if fingers.is_pinching { return }

    // Otherwise the map would pan too.
    pointer.stop_propagation()
    fingers.keep(pointer)
    if pointer.button != 0 { return }
    (at, scale) = on_paper(pointer, chart.sheet()) else return
    grip: Grip = if is_on_name { :name(at.minus(@label.name_box.middle())) } else { :marker }
    @gesture.begin(Press {
      pointer: pointer.id,
      x: pointer.client_x,
      y: pointer.client_y,
      scale,
      grip,
    })
  }

  fn drag(pointer: PointerEvent) {
    press = @gesture.press() else return
    if pointer.id != press.pointer { return }
    fingers.keep(pointer)
    if not @gesture.is_drag_at(pointer.client_x, pointer.client_y) { return }
    match press.grip {
      :marker => @gesture.carry_station(station.site.plus(steps_moved(press, pointer)))
      :name(grip) => {
        // It's measured afresh, since the sheet may have grown for the name that was moved before.
        (at, _) = on_paper(pointer, chart.sheet()) else return
        @gesture.carry_name(@place.moved_to(at.minus(grip).minus(station.site.times(step))))
      }
    }
  }

  fn drop() {
    if @landing.site is some(site) { studio.pin(station, site) }
    if @is_going_back {
      studio.put_back_name(station)
    } else if @landing.place is some(place) {
      studio.move_name(station, place)
    }

    @gesture.let_go()
  }

  task yield_to_a_pinch {
    run while fingers.is_pinching

    @gesture.let_go()
  }

  if @landing.site is some(site) {
    <DropGuide
      frame={chart.frame}
      from={@middle}
      to={site.times(step)}
      is_free={studio.design.can_pin(station.key, site)}
    />
  }
  <g
    id="station-{station.number}"
    class="station"
    role="button"
    tabindex="0"
    aria-label={station.name}
    aria-pressed={@is_pinned}
    on.pointerdown={grab(event, false)}
    on.pointermove={drag(event)}
    on.pointerup={drop()}
    on.pointercancel={@gesture.let_go()}
    on.touchmove={if @gesture.press() is not none { event.prevent_default() }}
    on.click={if @gesture.take_click() { studio.toggle_pin(station) }}
    on.dblclick={event.stop_propagation()}
    on.keydown={press_key(event, station, @place, () => @gesture.let_go())}
  >
    <circle class="halo" cx={@middle.x} cy={@middle.y} r="240"/>
    <circle class="reach" cx={@middle.x} cy={@middle.y} r="240" clip-path="url(#between-names)"/>
    if @is_pinned { <Pin marker={station.marker} label={@label}/> }
    <StationMarker chart={chart} station={station} label={@label}/>

    // An element follows a pointer beyond its edges only if it has a handler for its moves. A press
    // here never reaches the station, so the name needs its own. The moves then bubble to `drag`.
    <g class="movable" on.pointerdown={grab(event, true)} on.pointermove={}>
      <StationName station={station} label={@label}/>
    </g>
    if @is_going_back {
      <g class="guide"><circle class="landing" cx={@middle.x} cy={@middle.y} r="150"/></g>
    }
  </g>
}

// Where the pointer is on the paper, and how many of its units there are to a pixel.
fn on_paper(pointer: PointerEvent, sheet: Bounds) -> (Point, F64)? {
  map = try page.rect("#map")
  scale = max(F64(sheet.width()) / map.width, F64(sheet.height()) / map.height)
  across = (pointer.client_x - map.x - map.width / 2.0) * scale
  down = (pointer.client_y - map.y - map.height / 2.0) * scale
  (sheet.middle().plus(Point(try across.round().to_int(), try down.round().to_int())), scale)
}

// How far the pointer has come since the press, in steps of the grid.
fn steps_moved(press: Press, pointer: PointerEvent) -> Point {
  (across, down) = (pointer.client_x - press.x, pointer.client_y - press.y)
  Point(snapped(across * press.scale), snapped(down * press.scale))
}

// A distance on the paper, as the nearest even number of steps.
fn snapped(distance: F64) -> Int {
  2 * (distance / F64(2 * step)).round().to_int_clamped(-1000, 1000)
}

// Its tip goes under the marker's rim.
view Pin(marker: Marker, label: Label) {
  live middle = marker.bounds().middle()

  // It leans away from the station's name, clockwise from upright, in degrees.
  live tilt = if label.name_box.low.x > @middle.x {
    -35
  } else if label.name_box.high.x >= @middle.x and label.name_box.low.y < @middle.y {
    145
  } else {
    35
  }

  live angle = F64(@tilt).to_radians()
  live corner = marker.corners.max_by(it => F64(it.x) * @angle.sin() - F64(it.y) * @angle.cos())
    else panic("a marker has corners")

  <path
    class="pin"
    transform="translate({@corner.x} {@corner.y}) rotate({@tilt}) translate(0 {35 - marker.radius})"
    d="M0,0 L-66,-120 A76,76 0 1 1 66,-120 Z"
  />
}

// A marker can be grabbed from a little way off, but not through another station's name.
pub view BetweenNames(chart: Chart) {
  live boxes = chart.stations.flat_map(station => station.label.rows.map(row => row.box))

  <clipPath id="between-names">
    <path
      clip-rule="evenodd"
      d={([chart.sheet()] + @boxes).map(box => paths.closed(box.corners())).join(" ")}
    />
  </clipPath>
}

// Dots every site, and rings the one that the station would land on.
view DropGuide(frame: Bounds, from: Point, to: Point, is_free: Bool) {
  live area = frame.grown(frame.width())

  <g class="guide" class.refused={not is_free}>
    <pattern
      id="sites"
      patternUnits="userSpaceOnUse"
      x={step}
      y={step}
      width={2 * step}
      height={2 * step}
    >
      <circle class="site" cx={step} cy={step} r="24"/>
    </pattern>
    <rect
      x={@area.low.x}
      y={@area.low.y}
      width={@area.width()}
      height={@area.height()}
      fill="url(#sites)"
    />
    <line x1={from.x} y1={from.y} x2={to.x} y2={to.y}/>
    <circle class="landing" cx={to.x} cy={to.y} r="150"/>
  </g>
}
