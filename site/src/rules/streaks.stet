// Lemmas that lead from the count of how long a block has been off or on, to the turns and rests
// that its row shows. Nothing here is built.
import ./period { Period }
import ./plan { Plan }
import ./promises { is_true_streak, terms_in, was_off }
import ./standing { Standing }
import ./town { block_count }

// If each period keeps the terms by its counts, and the counts are true, then the rows keep them.
pub proof fn rows_keep_terms(plan: Plan, periods: [Period]) {
  require every number, period in periods { promises.keeps_terms(terms_in(plan, number), period) }
  require promises.has_true_streaks(plan, periods)
  claim promises.ends_turns_on_time(plan, periods)
  claim promises.gives_whole_rests(plan, periods)

  // A block that's off had power just before its turn began, which wasn't too long ago.
  prove every number, period in periods {
    every block in 0..block_count {
      standing = period.before[block]
      last_on = number - 1 - if standing.is_off { standing.streak / 30 } else { 0 }
      if period.is_off[block] {
        last_on >= number - terms_in(plan, number).turn / 30
          and not was_off(plan, periods, block, last_on)
      }
    }
  }
}

// Counts that are true of each day are true of the two days laid end to end.
pub proof fn counts_carry_over(today: Plan, first: [Period], tomorrow: Plan, second: [Period]) {
  require promises.has_true_streaks(today, first) and promises.has_true_streaks(tomorrow, second)
  require every block in 0..block_count {
    is_true_streak(today, first, block, first.size, tomorrow.opening[block])
  }

  require first.size == 48

  claim promises.has_true_streaks(today, first + second)

  prove every number, period in second {
    every block in 0..block_count {
      is_true_streak(today, first + second, block, first.size + number, period.before[block])
    }
  } by {
    count_carries_over(today, first, tomorrow, second, block, number, period.before[block])
  }
}

proof fn count_carries_over(
  today: Plan,
  first: [Period],
  tomorrow: Plan,
  second: [Period],
  block: Int,
  number: Int,
  standing: Standing,
) {
  require 0 <= block < block_count and 0 <= number < second.size and first.size == 48
  require is_true_streak(today, first, block, first.size, tomorrow.opening[block])
  require is_true_streak(tomorrow, second, block, number, standing)
  claim is_true_streak(today, first + second, block, first.size + number, standing)

  // A count can't reach back further than the opening's does, since the row changes there.
  spec known = tomorrow.opening[block].streak / 30
  prove was_off(tomorrow, second, block, -1) != was_off(tomorrow, second, block, -known - 1)
}
