// The controls that lock the hours before the one that's picked, and unlock them.
import icons { Icon }
import ../desk
import ../moment
import ../words

pub view LockBar() {
  live has_lock = desk.plan.lock is not none

  <div class="lock-bar" class.has-lock={@has_lock}>
    <p id="lock-status" role="status">
      <Icon name={if @has_lock { icons.lock } else { icons.lock_open }}/>
      if @has_lock {
        "Locked before {words.hour(desk.plan.first_open_hour())}"
      } else {
        "Not locked"
      }
    </p>
    <div class="row">
      if @has_lock {
        <button class="ghost small" on.click={unlock()}>"Unlock"</button>
      }
      <button
        id="lock"
        class="small"
        disabled={desk.plan.is_locked(moment.hour)}
        on.click={desk.lock_before(moment.hour)}
      >
        "Lock before {words.hour(moment.hour)}"
      </button>
    </div>
  </div>
}

// The button goes away, so it hands on the focus.
fn unlock() {
  desk.unlock()
  Window.focus("lock")
}
