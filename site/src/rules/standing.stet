// What the scheduler remembers about a block from one period to the next, and the terms that decide
// whether it's eligible.
import json { Json }
import ./clock { period_minutes }
import ./rotation { Status }

pub const longest_span = 240

// A length of time that's a whole number of periods.
pub type Span = Int where period_minutes <= it <= longest_span and it % period_minutes == 0
pub type Percent = Int where 0 <= it <= 100

// A turn lasts for `turn` minutes at most, and is followed by at least `rest` minutes of power. In
// its first period back, a block draws `surge` percent more than usual.
pub data Terms { turn: Span, rest: Span, surge: Percent }
pub Terms is Json

// `streak` is how long the block has been off, or on. It stops counting at the longest span, since
// no term looks further back than that.
pub data Standing { minutes_off: Size = 0, is_off: Bool = false, streak: Span = longest_span }
pub Standing is Json

pub fn Standing.status(self, terms: Terms, is_protected: Bool) -> Status {
  if is_protected { return :protected }
  if @is_off {
    return if @streak < terms.turn { :mid_turn } else { :resting }
  }

  if @streak < terms.rest { :resting } else { :ready }
}

// The standing after one more period, with or without power.
pub fn Standing.after(self, is_off: Bool) -> Standing {
  Standing {
    minutes_off: @minutes_off + if is_off { period_minutes } else { 0 },
    is_off,
    streak: if is_off == @is_off {
      min(@streak + period_minutes, longest_span)
    } else {
      period_minutes
    },
  }
}

test "a block goes through its turn and its rest, and is then ready again" {
  terms = Terms { turn: 60, rest: 90, surge: 0 }
  var standing = Standing {}, statuses = List<Status>()
  for is_off in [true, true, false, false, false] {
    standing = standing.after(is_off)
    statuses.push(standing.status(terms, false))
  }

  expect statuses == [:mid_turn, :resting, :resting, :resting, :ready]
  expect standing.minutes_off == 60 and standing.status(terms, true) == :protected
}
