// The stored water, and the curve that releases it. A megawatt that's released for one hour of the
// curve uses one megawatt-hour of the store.
import json { Json }
import ./clock { Hour, hour_count }

pub const max_stored_mwh = 1000
pub const turbine_mw = 120

pub type Stored = Int where 0 <= it <= max_stored_mwh
pub type Release = Int where 0 <= it <= turbine_mw

pub table Direction | label: Str | hours: Int {
  earlier           | "Earlier"  | -1
  later             | "Later"    | 1
}

pub fn Direction.opposite(self) -> Direction {
  if self == :earlier { :later } else { :earlier }
}

// No other file can write these fields, so no handler can overdraw a reservoir.
pub type Reservoir { pub readonly stored: Stored, pub readonly releases: [Release; hour_count] }
  claim @releases.sum() <= @stored

pub Reservoir is Json

pub fn Reservoir.new(stored: Stored) -> Reservoir {
  claim result.stored == stored and result.released() == 0

  Reservoir { stored, releases: [0; hour_count] }
}

pub fn Reservoir.released(self) -> Int { @releases.sum() }

pub fn Reservoir.released_before(self, hour: Hour) -> Stored { @releases[..hour].sum() }

pub fn Reservoir.left(self) -> Stored {
  claim result + @releases.sum() == @stored

  @stored - @released()
}

// Sets one hour's release to as much of what's wanted as the turbines and the store allow.
pub fn Reservoir.set_release(edit self, hour: Hour, wanted: Int) {
  spec allowed = min(turbine_mw, old @releases[hour] + old @left())
  claim @releases[hour] == max(0, min(wanted, allowed))
  claim every other in 0..hour_count { other == hour or @releases[other] == old @releases[other] }
  claim @stored == old @stored

  @releases[hour] = wanted.clamp(0, min(turbine_mw, @releases[hour] + @left()))
}

// Moves every release from one hour on by one amount, which is as much of what's wanted as the
// store allows.
pub fn Reservoir.lifted(self, wanted: Int, from: Hour) -> Reservoir {
  claim result.stored == @stored
  claim every hour in 0..from { result.releases[hour] == @releases[hour] }
  claim any by_mw: Int {
    every hour in from..hour_count {
      result.releases[hour] == (@releases[hour] + by_mw).clamp(0, turbine_mw)
    }
  }

  for by_mw in reverse -turbine_mw..=wanted.clamp(-turbine_mw, turbine_mw) {
    var releases = copy @releases
    for hour in from..hour_count {
      releases[hour] = (releases[hour] + by_mw).clamp(0, turbine_mw)
    }

    if releases.sum() <= @stored { return Reservoir { stored: @stored, releases } }
  }

  panic("releasing nothing more fits in any store")
}

// Whether there's water from one hour on, and an hour's move would keep all of it in those hours.
pub fn Reservoir.can_move(self, direction: Direction, from: Hour) -> Bool {
  edge = if direction == :earlier { from } else { hour_count - 1 }
  @releases[edge] == 0 and @releases[from..].any(release => release > 0)
}

// Moves the releases from one hour on by an hour, if they can all go.
pub fn Reservoir.moved(self, direction: Direction, from: Hour) -> Reservoir {
  claim result.stored == @stored and result.released() == @released()
  claim every hour in 0..from { result.releases[hour] == @releases[hour] }
  claim if not @can_move(direction, from) { result == self }
  claim if @can_move(direction, from) {
    every hour in from..hour_count {
      source = if direction == :later { hour - 1 } else { hour + 1 }
      result.releases[hour] == if from <= source < hour_count { @releases[source] } else { 0 }
    }
  }

  if not @can_move(direction, from) { return self }

  // The empty hour at the edge is passed along to the other end.
  var releases = copy @releases
  match direction {
    :earlier => for hour in from + 1..hour_count {
      invariant releases[hour - 1] == 0
      invariant every other in from..hour - 1 { releases[other] == @releases[other + 1] }
      invariant every other in hour..hour_count { releases[other] == @releases[other] }

      releases.swap(hour - 1, hour)
    }
    :later => for hour in reverse from + 1..hour_count {
      invariant releases[hour - 1] == 0
      invariant every other in hour..hour_count { releases[other] == @releases[other - 1] }
      invariant every other in 0..hour - 1 { releases[other] == @releases[other] }

      releases.swap(hour - 1, hour)
    }
  }

  Reservoir { stored: @stored, releases }
}

// The releases before `from` stay, so the store stops at their sum. If the others no longer fit in
// what remains, they all shrink in proportion, rounded down.
pub fn Reservoir.resized(self, wanted: Stored, from: Hour) -> Reservoir {
  spec gone = @releases[..from].sum()
  spec planned = @releases.sum() - gone
  claim result.stored == max(wanted, gone)
  claim every hour in 0..from { result.releases[hour] == @releases[hour] }
  claim if @released() <= result.stored { result.releases == @releases }
  claim if @released() > result.stored {
    every hour in from..hour_count {
      0 <= @releases[hour] * (result.stored - gone) - result.releases[hour] * planned < planned
    }
  }

  spent = @released_before(from)
  stored = max(wanted, spent)
  if @released() <= stored { return Reservoir { stored, releases: @releases } }

  (room, asked) = (stored - spent, @released() - spent)
  var releases = copy @releases
  for hour in from..hour_count {
    // The hours so far have taken no more than their share, so they all fit.
    invariant (releases[..hour].sum() - spent) * asked <= (@releases[..hour].sum() - spent) * room
    invariant every other in 0..hour_count {
      releases[other]
        == if from <= other < hour { @releases[other] * room / asked } else { @releases[other] }
    }

    releases[hour] = @releases[hour] * room / asked
  }

  Reservoir { stored, releases }
}
