test "questions come one at a time, and the answers add up" {
  facts = Facts {
    past_first: Rest { reading: Reading { limit: :unclear } },
    ounces: :unclear,
    limit: :unclear,
  }

  var answer = Answer {}
  expect decide(facts, answer) == :held(:count)
  answer = answer.after(:count)
  expect decide(facts, answer) == :held(:ounces)
  answer = answer.after(:fluid)
  expect decide(facts, answer) == :held(:limit)
  answer = answer.after(:role(:minimum))
  expect decide(facts, answer)
    == :convert(Plan { role: :minimum, is_fluid: true, sizes: :past_first })
  expect decide(facts, answer.after(:keep)) == :spared
}

fn role_of(facts: Facts, answer: Answer = Answer {}) -> Role? {
  if decide(facts, answer) is :convert(plan) { plan.role } else { none }
}

test "a weight that may be a load is a maximum, unless it's said to be something else" {
  expect role_of(Facts { may_be_load: true }) == :maximum
  expect role_of(Facts { may_be_load: true, limit: :plain }) == :measurement
  expect role_of(Facts { may_be_load: true, ounces: :fluid }) == :measurement
  expect role_of(Facts { may_be_load: true }, answer: Answer { role: :measurement }) == :measurement
}

test "another choice takes back a choice to keep" {
  expect role_of(Facts {}, answer: Answer {}.after(:keep).after(:measurement)) == :measurement
}
