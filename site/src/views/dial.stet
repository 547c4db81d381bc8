// A knob that's turned with a pointer. Keyboards and screen readers get a slider that's out of
// sight.
import ../layout/dials { Setting }

const degrees_per_notch = 27

pub view Dial(label: Str, hint: Str, setting: Setting, on.turn: Setting) {
  var is_held = false

  fn point_at(pointer: PointerEvent, is_first_touch: Bool) {
    (right, up) = (pointer.x - pointer.width / 2.0, pointer.height / 2.0 - pointer.y)
    notch =
      (5.0 + right.atan2(up).to_degrees() / F64(degrees_per_notch)).round().to_int_clamped(0, 10)

    // A real knob stops at its end, and doesn't jump across the gap at the bottom.
    if is_first_touch or (notch - setting).abs() < 9 { on.turn(notch) }
  }

  <div class="dial">
    <svg
      viewBox="-40 -40 80 80"
      aria-hidden="true"
      on.pointerdown={
        @is_held = event.button == 0
        if @is_held { point_at(event, true) }
      }
      on.pointermove={if @is_held { point_at(event, false) }}
      on.pointerup={@is_held = false}
      on.pointercancel={@is_held = false}
    >
      for notch in 0..=10 {
        <line
          class="notch"
          class.lit={notch <= setting}
          y1="-31"
          y2="-37"
          transform="rotate({(notch - 5) * degrees_per_notch})"
        />
      }
      <circle r="25"/>
      <line class="needle" y1="-15" y2="-22" style.rotate="{(setting - 5) * degrees_per_notch}deg"/>
      <text y="6">{setting}</text>
    </svg>
    <div><strong>{label}</strong><small>{hint}</small></div>
    <input
      class="sr-only"
      type="range"
      min="0"
      max="10"
      aria-label={label}
      value={setting}
      on.input={on.turn(value)}
    />
  </div>
}
