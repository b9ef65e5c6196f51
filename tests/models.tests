// The model that most tests begin with, whatever their records.

import standing { Change, Condition, Model }

// A model of these records, with one rule that's named "rule".
pub fn watching<R: Owned + Copy>(rule: Condition<R>, initial: [Change<R>] = []) -> Model<R> {
  var model = Model.new(initial)
  model.add_rule("rule", rule)
  model
}
