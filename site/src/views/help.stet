// How the page works, for someone who has just arrived.
import widgets/dialog
import widgets/shortcuts
import ../commands
import ../rules/worth { lot_mwh }

pub view Help(on.close) {
  <dialog.Dialog class="help" aria-label="How it works" on.close={on.close()}>
    <h2 tabindex="-1" autofocus>"How it works"</h2>
    <p>
      "You schedule the power for a made-up town of 16 blocks. When there isn't enough to go round, whole blocks take turns without it."
    </p>
    <h3>"Shape the day"</h3>
    <ul>
      <li>
        "Drag a dot up or down, or sweep sideways to redraw several hours. Hold Shift to move the whole curve."
      </li>
      <li>
        "With the keys, Tab to a curve. Left and Right pick the hour, and Up and Down change it."
      </li>
      <li>
        "Draw on the water chart to release the reservoir. The curve stops when the water runs out."
      </li>
      <li>
        "“Earlier” and “Later” move the water by an hour, as far as either end of the day. Under a lock they move only the open hours' water, and stop at the lock."
      </li>
    </ul>
    <h3>"Who goes off"</h3>
    <ul>
      <li>"Each half hour, blocks go off until the rest fit in the supply and the water."</li>
      <li>
        "The eligible block with the fewest minutes off goes next. A block isn't eligible if it's protected, or resting after a turn."
      </li>
      <li>"A turn that has begun goes on for as long as it's needed, up to the longest turn."</li>
      <li>
        "When a block comes back, its fridges, pumps and heaters all start at once. That surge lasts half an hour, and can put another block out."
      </li>
      <li>
        "If every eligible block is off and it still isn't enough, the period is marked in red."
      </li>
    </ul>
    <h3>"Who the water spares"</h3>
    <p>
      "Each bar comes from scheduling the whole day again, without that hour's water or with up to {lot_mwh} MWh more. Blocks are whole and every turn reshuffles the queue, so the bars are uneven. A red one means that the water makes the day worse."
    </p>
    <p>
      "One person without power for an hour is a person-hour. If a tenth of the load is short, a tenth of those still connected count as at risk, and the bars count them too."
    </p>
    <p>
      "A “!” under a bar means that more water in that hour would worsen the shortfall: the day would be short for longer, or more person-hours would be at risk. Such an hour is never named as the best, whatever it spares, but you can still press its bar."
    </p>
    <h3>"Lock the hours that have passed"</h3>
    <ul>
      <li>
        "Pick an hour, and press “Lock before” under the town. The earlier hours are hatched, and keep their demand, supply, water and outages. You can lock again at the same hour or a later one."
      </li>
      <li>
        "New terms and protection apply from the lock, and minutes, turns, rests and the surge carry across it. The store can't go below the water in locked hours, and the advice considers only open ones."
      </li>
      <li>
        "Each lock takes the timetable as it stands to be what the town was told. “Changes” lists the blocks whose times now differ from that."
      </li>
      <li>
        "“Unlock” forgets what was told, and schedules the whole day under the present terms and protection."
      </li>
    </ul>
    <shortcuts.Sheet commands={commands.all}/>
    <footer><button class="primary" on.click={on.close()}>"Got it"</button></footer>
  </dialog.Dialog>
}
