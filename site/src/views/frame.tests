import ../rules/samples { flat_plan }

// The plot is 480 by 400, so an hour is 20 pixels wide and a pixel is 2 MW.
const plot = Frame { top_mw: 800, top_edge_y: 100.0 }

fn event_at(x: F64, y: F64, touch: Bool = false) -> PointerEvent {
  PointerEvent { x, y, client_y: 100.0 + y, width: 480.0, height: 400.0, touch }
}

// The supply of 400 MW is 200 pixels down.
fn grip_at(x: F64, y: F64, touch: Bool = false) -> Grip? {
  plot.grip(flat_plan(400), [:supply], event_at(x, y, touch: touch))
}

test "a finger reaches further for a curve than a mouse does" {
  expect grip_at(50.0, 214.0)?.offset_mw == 28 and grip_at(50.0, 215.0) is none
  expect grip_at(50.0, 176.0, touch: true)?.offset_mw == -48
  expect grip_at(50.0, 175.0, touch: true) is none
}

test "a dot is in the middle of its hour, and is smaller than the curve's reach" {
  expect [(54.0, 195.0), (56.0, 200.0), (50.0, 206.0)].map(((x, y)) => grip_at(x, y)?.is_on_dot)
    == [some(true), some(false), some(false)]
}

test "a level goes by where the plot was, even if it has since shifted" {
  shifted = PointerEvent { ..event_at(50.0, 200.0), y: 182.0 }
  expect plot.point_of(shifted) == Point { hour: 2, mw: 400 }
  expect plot.has_plot_shifted(shifted) and not plot.has_plot_shifted(event_at(50.0, 300.0))
}
