// Why rounding never confuses one whole length with another.

part of gap

pub proof fn Gap.more_steps_are_longer(self, few: Int, many: Int) {
  require 0.0 <= @shortest <= 1e30, is_magnitude(@step_length), 0 <= few <= many <= Int.max_value()
  claim @shortest <= @after(few) <= @after(many) <= 1e50
}

proof fn Gap.one_step_adds_a_step(self, steps: Int) {
  require @is_resolved(), 0 <= steps <= 2_000_000_000_000
  claim @after(steps) < @after(steps + 1)
  claim @after(steps + 1) - @after(steps) <= 1.5 * @step_length
}

pub proof fn Gap.leaves_about_a_step_over(self, length: F64) {
  require @is_resolved(), @shortest <= length, @steps_within(length) <= 1_000_000_000_000
  claim 0.0 <= length - @after(@steps_within(length)) <= 1.5 * @step_length

  steps = @steps_within(length)
  @more_steps_are_longer(steps, steps + 1)
  @one_step_adds_a_step(steps)
  prove length - @after(steps) <= @after(steps + 1) - @after(steps)
}

pub proof fn Gap.has_few_steps_within(self, length: F64) {
  require @is_resolved(), @shortest <= length <= 2e9 * @step_length
  claim @steps_within(length) <= 3_000_000_000

  prove 0.0 <= (length - @shortest) / @step_length <= 2.5e9
}

// Each whole length up to the last is tried, and gives back the steps that made it.
pub proof fn Gap.gives_back(self, steps: Int) {
  require @is_sound(), 0 <= steps <= @steps_within(@last)
  claim identical(@length_at(steps), @after(steps)) and @shortest <= @after(steps) <= @last
  claim @steps_within(@after(steps)) == steps and @steps_to(@after(steps)) == steps
  claim identical(@after(steps) - @after(steps), 0.0)

  @has_few_steps_within(@last)
  @more_steps_are_longer(steps, @steps_within(@last))
  found = @steps_within(@after(steps))
  @one_step_adds_a_step(steps)
  if found < steps { @more_steps_are_longer(found + 1, steps) }
  if found > steps { @more_steps_are_longer(steps + 1, found) }
}

pub proof fn Gap.lengths_grow(self, early: Int, late: Int) {
  require @is_sound(), 0 <= early <= late <= Int.max_value()
  claim @shortest <= @length_at(early) <= @length_at(late) <= @last
}

pub proof fn Gap.tries_each_whole_length(self, steps: Int) {
  require @is_sound(), 0 <= steps <= Int.max_value(), @after(steps) <= @last
  claim @is_tried(@after(steps))

  @has_few_steps_within(@last)
  if steps > @steps_within(@last) { @more_steps_are_longer(@steps_within(@last) + 1, steps) }
}

pub proof fn Gap.tries_the_last_length(self) {
  require @is_sound(), @last > 0.0
  claim @is_tried(@last)

  @has_few_steps_within(@last)
}
