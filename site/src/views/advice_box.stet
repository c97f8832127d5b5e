// Where the water does the most good, and the buttons that spend it.
import icons { Icon }
import ../advice
import ../advice_words
import ../desk
import ../entry

pub view AdviceBox() {
  live more_water = advice_words.on_more_water(desk.plan, desk.timetable, advice.next_lots)

  <div class="advice">
    <Icon name={icons.droplets}/>
    <div>
      <p id="best-next">
        <b>{@more_water.headline}</b>
        if not @more_water.detail.is_empty() { " {@more_water.detail}" }
      </p>
      <p id="best-released" class="muted">{advice_words.on_released(desk.plan, advice.released)}</p>
    </div>
    <div class="row">
      <button
        class="primary small"
        disabled={not advice.can_release}
        on.click={advice.release_best()}
      >
        "Release it"
      </button>
      <button
        class="small"
        data-tip="Searches for a better curve. It covers shortfalls first, and then spares people."
        disabled={not entry.can_press(not desk.is_searching, _ => true)}
        on.click={desk.spend_water()}
      >
        <Icon name={icons.sparkles}/>
        "Spend it for me"
      </button>
    </div>
  </div>
}
