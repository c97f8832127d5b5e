// The arithmetic of one period, with fields for typing its hour's levels exactly.
import ../desk
import ../entry { LevelField }
import ../moment
import ../rules/balance { Balance }
import ../rules/curve { Curve }
import ../rules/town { Block }
import ../words

pub view Ledger() {
  live period = moment.period
  live balance = Balance(desk.plan, @period)
  live off_count = @period.blocks_off().size

  <section class="card ledger">
    <h2>"The sum for {words.span(moment.number, moment.number + 1)}"</h2>
    <dl>
      <Level curve={:demand} sign=""/>
      <Amount id="surge" tone="surge" label="+ Restart surge" kw={@balance.surge_kw}/>
      <Level curve={:supply} sign="− "/>
      <Level curve={:release} sign="− "/>
      <Amount
        id="shed"
        tone="off"
        label="− {@off_count.with_noun("block", "blocks")} off"
        kw={@balance.shed_kw}
      />
      if @period.is_short() {
        <Amount id="result" tone="short" label="= Still short" kw={@period.short_kw}/>
      } else {
        <Amount
          id="result"
          tone="spare"
          label="= To spare"
          kw={@balance.available_kw - @balance.load_kw()}
        />
      }
    </dl>
    <p id="queue">{describe_queue()}</p>
  </section>
}

fn describe_queue() -> Text {
  waiting = moment.period.next_in_line(desk.plan)
  if waiting.is_empty() {
    return "Nobody else can go off. Every block with power is protected or resting."
  }

  "Next in line: {waiting[..min(waiting.size, 3)].map(block => with_minutes(block)).join(", ")}."
}

fn with_minutes(block: Block) -> Text {
  "{block.label} ({moment.period.before[Int(block)].minutes_off} min)"
}

view Amount(tone: Literal, label: Str, kw: Int, ...div) {
  <div class={tone} ...><dt>{label}</dt><dd>{words.megawatts(kw)}</dd></div>
}

// The clock stops for a field, so that the hour can't change under what's typed.
view Level(curve: Curve, sign: Str) {
  <div class={curve.name}>
    <dt>"{sign}{curve.label}"</dt>
    <dd>
      <LevelField class="typed" curve={curve} hour={moment.hour} on.focus={moment.pause()}/>
      " MW"
    </dd>
  </div>
}
