// Draws a chart whose curves can be dragged, or moved by the keys.
import ../desk
import ../rules/clock { hour_count, period_count }
import ../rules/curve { Curve }
import ./axes { Cursor, LockedHours }
import ./drag { DragArea, dragging }
import ./handle { Handle }
import ./scales { PowerScale }
import ./steps

// `children` are drawn under the curves, in periods across and megawatts up.
pub view Plot(
  curves: List<Curve>,
  top_mw: Int,
  grid_mw: Int,
  is_canvas: Bool = false,
  children: view(),
  ...DragArea,
) {
  live drag = dragging(curves, top_mw, is_canvas)
  live held = desk.held_curve
  live shown_top_mw = @drag.pressed?.top_mw else top_mw

  <DragArea drag={@drag} class="plot" class.can-drag={is_canvas or @drag.hovered is not none} ...>
    <PowerScale top_mw={@shown_top_mw} step_mw={grid_mw}/>
    <Cursor/>
    <svg
      viewBox="0 -{@shown_top_mw} {period_count} {@shown_top_mw}"
      preserveAspectRatio="none"
      aria-hidden="true"
    >
      <g transform="scale(1 -1)">
        children()
        for curve in curves {
          <path
            class="curve {curve.name}"
            class.active={(@held else @drag.hovered) == curve}
            d={steps.line(curve.levels(desk.plan))}
          />
        }
      </g>
    </svg>
    <LockedHours/>
    for curve in curves {
      for hour in 0..hour_count {
        <Handle curve={curve} hour={hour} top_mw={@shown_top_mw} is_held={@held == curve}/>
      }
    }
  </DragArea>
}
