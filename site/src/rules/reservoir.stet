// The stored water, and the curve that releases it. A megawatt that's released for one hour of the
// curve uses one megawatt-hour of the store.
import json { Json }
import ./clock { Hour, hour_count }

pub const max_stored_mwh = 1000
pub const turbine_mw = 120

pub type Stored = Int where 0 <= it <= max_stored_mwh
pub type Release = Int where 0 <= it <= turbine_mw

// No other file can write these fields, so no handler can overdraw a reservoir.
pub type Reservoir { pub readonly stored: Stored, pub readonly releases: [Release; hour_count] }
  claim @releases.sum() <= @stored

pub Reservoir is Json

pub fn Reservoir.new(stored: Stored) -> Reservoir {
  claim result.stored == stored and result.released() == 0

  Reservoir { stored, releases: [0; hour_count] }
}

pub fn Reservoir.released(self) -> Int { @releases.sum() }

pub fn Reservoir.left(self) -> Stored { @stored - @released() }

// Sets one hour's release to as much of what's wanted as the turbines and the store allow.
pub fn Reservoir.set_release(edit self, hour: Hour, wanted: Int) {
  spec allowed = min(turbine_mw, old @releases[hour] + old @left())
  claim @releases[hour] == max(0, min(wanted, allowed))
  claim every other in 0..hour_count { other == hour or @releases[other] == old @releases[other] }
  claim @stored == old @stored

  @releases[hour] = wanted.clamp(0, min(turbine_mw, @releases[hour] + @left()))
}

// If the releases no longer fit in the new store, they all shrink in proportion.
pub fn Reservoir.resized(self, stored: Stored) -> Reservoir {
  claim result.stored == stored
  claim if @released() <= stored { result.releases == @releases }

  released = @released()
  if released <= stored { return Reservoir { stored, releases: @releases } }

  var smaller = Reservoir(stored)
  for hour in 0..hour_count {
    smaller.set_release(hour, @releases[hour] * stored / released)
  }

  smaller
}
