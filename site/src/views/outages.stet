// The outage timetable's card, which shows it as a timeline, as a list, or as what has changed.
import browser
import icons { Icon }
import extra/data_table
import widgets/tabs
import ../desk
import ../listings { Correction }
import ../rules/changes
import ../rules/clock { first_period_of }
import ../rules/plan { Lock }
import ../rules/turns
import ../words
import ./timeline { Timeline }

table Form | label: Str {
  timeline | "Timeline"
  list     | "List"
  changes  | "Changes"
}

pub view Outages() {
  var shown = Form.timeline

  <section class="card outages" aria-label="Outage timetable">
    <header>
      <h2>"Outage timetable " <small>"Day {desk.plan.day}"</small></h2>
      <tabs.Tabs
        id="outages"
        aria-label="Show as"
        items={Form.all}
        selected={@shown}
        on.select={@shown = value}
      >
        view label(tab) { {tab.label} }
      </tabs.Tabs>
      <div class="row end">
        <button class="ghost small" on.click={download()}>
          <Icon name={icons.download}/>"Download CSV"
        </button>
        <button class="ghost small" on.click={desk.start_next_day()}>
          "Next day" <Icon name={icons.arrow_right}/>
        </button>
      </div>
    </header>
    <tabs.Panel id="outages">
      match @shown {
        :timeline => <Timeline/>
        :list => <BlockList/>
        :changes => if desk.plan.lock is some(lock) {
          <ChangeList lock={lock}/>
        } else {
          <p id="changes">"Lock the timetable to see what changes."</p>
        }
      }
    </tabs.Panel>
    <Shortfalls/>
  </section>
}

fn download() {
  Files.download(File([listings.spreadsheet(desk.timetable)], "outages-day-{desk.plan.day}.csv"))
}

view BlockList() {
  live columns = [
    data_table.column("block", "Block"),
    data_table.column("people", "People"),
    data_table.column("times", "Without power", cell_class: "wrap"),
    data_table.column("minutes", "Minutes today"),
  ]
  live table =
    data_table.table(listings.all(desk.plan, desk.timetable), listing => listing.block, @columns)

  <data_table.Table table={@table} label="Outages by block">
    view cell(listing, field) {
      match field {
        "people" => "{listing.people.with_commas()}"
        "times" => <Times text={listing.times}/>
        else => "{@table.cell_text(listing, field)}"
      }
    }
  </data_table.Table>
}

view ChangeList(lock: Lock) {
  live corrections = changes.since(lock, desk.timetable).map(change => Correction(change))
  live columns = [
    data_table.column("block", "Block"),
    data_table.column("people", "People"),
    data_table.column("newly_off", "Newly off", cell_class: "wrap"),
    data_table.column("no_longer_off", "No longer off", cell_class: "wrap"),
  ]
  live table = data_table.table(@corrections, correction => correction.block, @columns)

  <p id="changes" role="status">{listings.summary(@corrections)}</p>
  if not @corrections.is_empty() {
    <data_table.Table table={@table} label="Changes by block">
      view cell(correction, field) {
        match field {
          "block" => "{correction.block}"
          "people" => "{correction.people.with_commas()}"
          else => <Times text={@table.cell_text(correction, field)}/>
        }
      }
    </data_table.Table>
  }
}

view Times(text: Str) {
  for part in text.split(' ').list() { <span class="unbroken">{part}</span> " " }
}

view Shortfalls() {
  live runs = turns.shortfalls(desk.timetable)

  if not @runs.is_empty() {
    <p id="shortfalls">
      <b>"Still short {words.spans(@runs)},"</b>
      " with every eligible block off."
      if @runs.any(run => run.to > first_period_of(desk.plan.first_open_hour())) {
        " Try more water, a shorter rest or fewer protected blocks."
      }
    </p>
  }
}
