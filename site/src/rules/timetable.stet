// A whole day of periods, each of which starts where the last one ended.
import ./clock { period_count, period_minutes }
import ./period { Period }
import ./plan { Plan }
import ./promises
import ./standing { Standing }
import ./streaks
import ./town { block_count }

// `closing` is how the blocks stand when the day ends.
pub data Timetable { periods: List<Period>, closing: List<Standing> }
  where periods.size == period_count and closing.size == block_count

// Whether each block's minutes are those from earlier days, plus its outages in these periods.
spec fn has_true_minutes(plan: Plan, periods: [Period], standings: [Standing]) -> Bool {
  standings.size == block_count and every block in 0..block_count {
    standings[block].minutes_off
      == plan.opening[block].minutes_off
        + period_minutes * periods.count(period => period.is_off[block])
  }
}

pub fn Timetable.new(plan: Plan) -> Timetable {
  claim every number, period in result.periods {
    period.number == number
      and promises.spares_protected(plan, period)
      and promises.keeps_terms(promises.terms_in(plan, number), period)
      and promises.is_fair(plan, period)
      and promises.follows_queue(plan, period)
      and promises.counts_every_draw(plan, period)
      and promises.marks_shortfall(plan, period)
      and promises.cuts_only_for_need(plan, period)
  }

  claim every number, period in result.periods {
    Period(plan, number, period.before) returns _ and Period(plan, number, period.before) == period
  }

  claim result.periods[0].before == plan.opening
  claim every number in 1..period_count {
    result.periods[number].before == result.periods[number - 1].after()
  }

  // The blocks that surge are those that the timetable shows as off in the period before.
  claim every number in 1..period_count {
    every block in 0..block_count {
      result.periods[number].before[block].is_off == result.periods[number - 1].is_off[block]
    }
  }

  // The minutes that the queue goes by are those that the timetable shows.
  claim every number, period in result.periods {
    has_true_minutes(plan, result.periods[..number], period.before)
  }

  claim has_true_minutes(plan, result.periods, result.closing)

  // So are the lengths of the turns and the rests, up to the end of the day.
  claim promises.has_true_streaks(plan, result.periods)
  claim every block in 0..block_count {
    promises.is_true_streak(plan, result.periods, block, period_count, result.closing[block])
  }

  // These two go by the rows alone, and not by the scheduler's count.
  claim promises.ends_turns_on_time(plan, result.periods)
  claim promises.gives_whole_rests(plan, result.periods)

  claim promises.lives_within_store(plan, result.periods)

  var periods = List<Period>()
  var standings: List<Standing> = plan.opening[..]
  for number in 0..period_count {
    // Each period starts from the standings that the one before it left.
    invariant periods.size == number
    invariant if number == 0 {
      standings == plan.opening
    } else {
      periods[0].before == plan.opening and standings == periods[number - 1].after()
    }

    invariant every later in 1..number { periods[later].before == periods[later - 1].after() }

    // The periods so far have used no more than their own hours' releases.
    invariant periods.sum(done => promises.water_kw(plan, done))
      <= 1000 * (
        plan.reservoir.releases[..number / 2].sum()
          + plan.reservoir.releases[..(number + 1) / 2].sum()
      )

    period = Period(plan, number, standings)
    standings = period.after()
    periods.push(period)
  }

  proof streaks.rows_keep_terms(plan, periods)
  Timetable { periods, closing: standings }
}
