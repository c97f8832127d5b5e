// The stored water, and the curve that releases it. A megawatt that's released for one hour of the
// curve uses one megawatt-hour of the store.
import json { Json }
import ./clock { Hour, hour_count }

pub const max_stored_mwh = 1000
pub const turbine_mw = 120

pub type Stored = Int where 0 <= it <= max_stored_mwh
pub type Release = Int where 0 <= it <= turbine_mw

// No other file can write these fields, so no handler can overdraw a reservoir.
pub type Reservoir { pub readonly stored: Stored, pub readonly releases: [Release; hour_count] }
  claim @releases.sum() <= @stored

pub Reservoir is Json

pub fn Reservoir.new(stored: Stored) -> Reservoir {
  claim result.stored == stored and result.released() == 0

  Reservoir { stored, releases: [0; hour_count] }
}

pub fn Reservoir.released(self) -> Int { @releases.sum() }

pub fn Reservoir.left(self) -> Stored {
  claim result + @releases.sum() == @stored

  @stored - @released()
}

// Sets one hour's release to as much of what's wanted as the turbines and the store allow.
pub fn Reservoir.set_release(edit self, hour: Hour, wanted: Int) {
  spec allowed = min(turbine_mw, old @releases[hour] + old @left())
  claim @releases[hour] == max(0, min(wanted, allowed))
  claim every other in 0..hour_count { other == hour or @releases[other] == old @releases[other] }
  claim @stored == old @stored

  @releases[hour] = wanted.clamp(0, min(turbine_mw, @releases[hour] + @left()))
}

// Moves every hour's release by one amount, which is as much of what's wanted as the store allows.
pub fn Reservoir.lifted(self, wanted: Int) -> Reservoir {
  claim result.stored == @stored
  claim any by_mw: Int {
    every hour: Hour {
      result.releases[hour] == (@releases[hour] + by_mw).clamp(0, turbine_mw)
    }
  }

  for by_mw in reverse -turbine_mw..=wanted.clamp(-turbine_mw, turbine_mw) {
    var releases = copy @releases
    for edit release in releases { release = (release + by_mw).clamp(0, turbine_mw) }
    if releases.sum() <= @stored { return Reservoir { stored: @stored, releases } }
  }

  panic("releasing nothing fits in any store")
}

// If the releases no longer fit in the new store, they all shrink in proportion, rounded down.
pub fn Reservoir.resized(self, stored: Stored) -> Reservoir {
  claim result.stored == stored
  claim if @released() <= stored { result.releases == @releases }
  claim if @released() > stored {
    every hour in 0..hour_count {
      0 <= @releases[hour] * stored - result.releases[hour] * @released() < @released()
    }
  }

  released = @released()
  if released <= stored { return Reservoir { stored, releases: @releases } }

  var smaller = Reservoir(stored)
  for hour in 0..hour_count {
    // The hours so far have taken no more than their share, so there's room for this one's.
    invariant smaller.stored == stored
    invariant smaller.released() * released <= @releases[..hour].sum() * stored
    invariant every other in 0..hour_count {
      smaller.releases[other] == if other < hour { @releases[other] * stored / released } else { 0 }
    }

    share = @releases[hour] * stored / released
    spec taken = smaller.released()
    prove @releases[..hour + 1].sum() <= released
    prove (taken + share) * released <= @releases[..hour + 1].sum() * stored
    prove taken + share <= stored and 0 <= share <= @releases[hour]
    smaller.set_release(hour, share)
    prove smaller.releases[hour] == share
    prove smaller.released() == taken + share
  }

  smaller
}
