// The page's name, and the controls that act on the whole plan.
import icons { Icon }
import widgets/menus
import ../desk
import ../entry
import ../rules/scenarios { Scenario }
import ./help { Help }

pub view TopBar() {
  var shows_help = false

  <header class="top-bar">
    <hgroup>
      <h1><Icon name={icons.zap_off}/>"Blackout Turns"</h1>
      <p>
        "Drag the curves and spend the reservoir. What's left of the gap becomes fair turns without power."
      </p>
    </hgroup>
    <div class="row">
      <button
        class="ghost icon"
        aria-label="Undo"
        data-tip="Undo"
        disabled={not entry.can_press(desk.can_undo, _ => true)}
        on.click={desk.go_back()}
      >
        <Icon name={icons.undo_2}/>
      </button>
      <button
        class="ghost icon"
        aria-label="Redo"
        data-tip="Redo"
        disabled={not desk.can_redo}
        on.click={desk.go_forward()}
      >
        <Icon name={icons.redo_2}/>
      </button>
      <button class="ghost" on.click={@shows_help = true}>"How it works"</button>
      <ScenarioMenu/>
    </div>
    if @shows_help { <Help on.close={@shows_help = false}/> }
  </header>
}

view ScenarioMenu() {
  <menus.Menu>
    view label() { "Scenarios" <Icon name={icons.chevron_down}/> }
    for scenario in Scenario.all {
      <menus.MenuItem aria-label={scenario.label} on.click={desk.load(scenario)}>
        <span class="scenario">{scenario.label} <small>{scenario.story}</small></span>
      </menus.MenuItem>
    }
  </menus.Menu>
}
