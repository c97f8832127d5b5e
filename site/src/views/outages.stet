// The outage timetable's card.
import ./timeline { Timeline }

pub view Outages() {
  <section class="card outages" aria-label="Outage timetable">
    <header>
      <h2>"Outage timetable " <small>"Press a name to protect that block."</small></h2>
      <small class="muted">"Minutes off"</small>
    </header>
    <Timeline/>
  </section>
}
