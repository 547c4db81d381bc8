const at_origin = Press { pointer: 1, x: 0.0, y: 0.0, scale: 1.0, grip: :marker }

fn dragged_to(site: Point) -> Gesture {
  var gesture = Gesture.idle
  gesture.begin(at_origin)
  gesture.carry_station(site)
  gesture
}

test "a press is a click until it has wandered six pixels" {
  var gesture = Gesture.idle
  expect not gesture.is_drag_at(50.0, 50.0)
  gesture.begin(at_origin)
  expect not gesture.is_drag_at(5.9, -5.9) and gesture.is_drag_at(0.0, -6.0)
  gesture.let_go()
  expect gesture.take_click()
}

test "a drag stays one, and uses up just the click that follows it" {
  var gesture = dragged_to(Point(2, 0))
  expect gesture.is_drag_at(0.0, 0.0) and gesture.landing() == Landing { site: Point(2, 0) }

  // Escape lets go, and then so does the pointer.
  for _ in 0..each(1, 2) { gesture.let_go() }

  expect gesture.press() is none and gesture.landing() == Landing {}
  expect not gesture.take_click()
  expect gesture.take_click()
}

test "after a finger's drag, which has no click, the next press can be one" {
  var gesture = dragged_to(Point(2, 0))
  gesture.let_go()
  gesture.begin(at_origin)
  gesture.let_go()
  expect gesture.take_click()
}

test "another pointer takes over a drag where it is" {
  var gesture = dragged_to(Point(2, 0))
  gesture.begin(Press { ..at_origin, pointer: 2, grip: :name(Point(0, 0)) })
  gesture.carry_name(NamePlace {})
  expect gesture.press()?.pointer == 2
  expect gesture.landing() == Landing { site: Point(2, 0), place: NamePlace {} }
}
