// The size of the store, and the terms of the rotation.
import ../desk
import ../rules/clock { period_minutes }
import ../rules/reservoir { Stored, max_stored_mwh }
import ../rules/standing { Percent, Span, longest_span }
import ../words

pub view Settings() {
  live terms = desk.plan.terms

  <section class="card settings">
    <h2>"Terms"</h2>
    <Slider
      label="Stored water"
      shown="{desk.plan.reservoir.stored} MWh"
      amount={desk.plan.reservoir.stored}
      max={max_stored_mwh}
      step={10}
      on.slide={if Stored.of(value) is some(mwh) { desk.preview(it => it.resize_store(mwh)) }}
    />
    <Slider
      label="Restart surge"
      shown="+{@terms.surge}%"
      amount={@terms.surge}
      max={100}
      step={5}
      on.slide={if Percent.of(value) is some(surge) { desk.preview(it => it.terms.surge = surge) }}
    />
    <SpanSlider
      label="Longest turn"
      span={@terms.turn}
      on.slide={desk.preview(it => it.terms.turn = value)}
    />
    <SpanSlider
      label="Rest after a turn"
      span={@terms.rest}
      on.slide={desk.preview(it => it.terms.rest = value)}
    />
  </section>
}

view SpanSlider(label: Str, span: Span, on.slide: Span) {
  <Slider
    label={label}
    shown={words.duration(span)}
    amount={span}
    min={period_minutes}
    max={longest_span}
    step={period_minutes}
    on.slide={if Span.of(value) is some(chosen) { on.slide(chosen) }}
  />
}

// A browser sends no change for a slider that ends where it began, or whose touch is interrupted.
// It also cancels the pointer when a touch turns out to be a scroll.
view Slider(label: Str, shown: Str, amount: Int, on.slide: Int, ...input) {
  <label>
    <span>{label} <b>{shown}</b></span>
    <input
      type="range"
      aria-label={label}
      aria-valuetext={shown}
      value={amount}
      on.input={on.slide(value)}
      on.change={desk.end_slide(true)}
      on.pointerup={desk.end_slide(true)}
      on.pointercancel={desk.end_slide(false)}
      ...
    />
  </label>
}
