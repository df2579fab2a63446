// Decides whether an amount is converted, kept or held, from the facts and the editor's answers.
import json { Json }
import ./figures { Role }
import ./limits { Limit, Reading }

// Why an amount has to stay. No answer can lift one of these.
pub type Lock = model_number | thread | phrase | trade_size | already_metric

pub type Ounces = weight | fluid | unclear

// Which of a group's numbers are sizes. The others stay as they're written.
pub type Sizes = every_number | past_first | last_only

// How many of a group's numbers come before its sizes.
pub fn Sizes.skipped(self, numbers: Size) -> Int {
  match self {
    :every_number => 0
    :past_first => 1
    :last_only => numbers - 1
  }
}

// How the sizes of a group are read once the numbers before them are set aside.
pub data Rest { reading: Reading, is_readable: Bool = true, has_twin: Bool = false }

pub data Facts {
  lock: Lock? = none,
  is_readable: Bool = true,
  may_be_trade_size: Bool = false,
  // The unit may be something else, as the "in" of "4 in walnut" is, or part of a model number.
  may_be_no_unit: Bool = false,
  // That doubt is about a model number, so no metric twin can settle it.
  may_be_model_number: Bool = false,
  // This is none unless the first number may be a count, or a name as in "HDMI 2.1, 6 ft".
  past_first: Rest? = none,
  // And this is none unless such a group has three numbers or more.
  last_only: Rest? = none,
  // This is none if the unit isn't a plain ounce.
  ounces: Ounces? = none,
  limit: Limit = :unstated,
  // It's a weight, in a category whose products bear loads.
  may_be_load: Bool = false,
  // With "Metric only" on, these sizes are half of a pair that can be shortened.
  paired: Sizes? = none,
}

pub fn Facts.sizes(self, answer: Answer) -> Sizes {
  if @last_only is not none and answer.is_last_only { return :last_only }
  if @past_first is not none and answer.starts_with_count == true { return :past_first }
  :every_number
}

pub fn Facts.is_paired(self, answer: Answer) -> Bool { @paired == @sizes(answer) }

pub fn Facts.rest_for(self, sizes: Sizes) -> read Rest? {
  match sizes {
    :every_number => none
    :past_first => @past_first
    :last_only => @last_only
  }
}

// What the seller's words make of these sizes. The 28" of `mount 40 - 28" above` is a minimum if
// it's the only one, and otherwise the end of a safe range.
pub fn Facts.limit_for(self, sizes: Sizes) -> Limit { @rest_for(sizes)?.reading.limit else @limit }

pub type Question =
  | unreadable
  | trade_size
  | no_unit
  | count
  | ounces
  | limit
  | too_small
  | unsteady

// What the editor has said about one amount.
pub data Answer {
  keeps: Bool = false,
  is_measurement: Bool = false,
  starts_with_count: Bool? = none,
  is_last_only: Bool = false,
  is_fluid: Bool? = none,
  // Browsers hold answers about ounces that were given for a sentence, and not for a description.
  // Such an answer settles nothing, but it does cast doubt on the opposite reading.
  was_fluid: Bool? = none,
  role: Role? = none,
}

pub Answer is Json

pub type Choice = keep | measurement | count | no_count | last_only | weight | fluid | role(Role)

pub fn Answer.after(self, choice: Choice) -> Answer {
  converting = Answer { ..self, keeps: false }
  match choice {
    :keep => Answer { ..self, keeps: true }
    :measurement => Answer { ..converting, is_measurement: true }
    :count => Answer { ..converting, starts_with_count: true, is_last_only: false }
    :no_count => Answer { ..converting, starts_with_count: false, is_last_only: false }
    :last_only => Answer { ..converting, starts_with_count: true, is_last_only: true }
    :weight => Answer { ..converting, is_fluid: false }
    :fluid => Answer { ..converting, is_fluid: true }
    :role(role) => Answer { ..converting, role }
  }
}

// Takes back a choice about ounces, which was made when the answer was `earlier`.
pub fn Answer.without(self, choice: Choice, earlier: Answer) -> Answer {
  // Whatever the editor has said since is kept, even about the ounces.
  claim result == Answer { ..self, is_fluid: result.is_fluid }
  claim result.is_fluid
    == if @is_fluid == earlier.after(choice).is_fluid { earlier.is_fluid } else { @is_fluid }

  is_standing = @is_fluid == earlier.after(choice).is_fluid
  if is_standing { Answer { ..self, is_fluid: earlier.is_fluid } } else { self }
}

pub data Plan { role: Role, is_fluid: Bool, sizes: Sizes }

// An amount that's `spared` was kept by the editor, and one that's `shortened` gives way to its
// twin.
pub type Verdict = convert(Plan) | shortened | locked(Lock) | spared | held(Question)

pub fn decide(facts: Facts, answer: Answer) -> Verdict {
  claim if facts.lock is some(lock) { result == :locked(lock) }
  claim if answer.keeps { result is :locked(_) | :spared }

  spec limit = facts.limit_for(facts.sizes(answer))
  claim if result is :convert(plan) { plan.sizes == facts.sizes(answer) }

  // Nothing is guessed: an amount in doubt waits for its answer.
  claim if result is :convert(plan) {
    facts.is_readable
      and (answer.is_measurement or not facts.may_be_trade_size and not facts.may_be_no_unit)
      and (facts.past_first is none
        or plan.sizes != :every_number
        or answer.starts_with_count == false)
      and facts.rest_for(plan.sizes)?.is_readable != false
      and (facts.ounces != :unclear or answer.is_fluid == plan.is_fluid)
      and (facts.ounces is none
        or answer.is_fluid is not none
        or answer.was_fluid != not plan.is_fluid)
      and (limit != :unclear or answer.role == plan.role)
  }

  // Sizes that have a metric twin never come out twice, whatever number comes before them.
  claim if result is :convert(plan) { facts.rest_for(plan.sizes)?.has_twin != true }

  // Only a pair is shortened, and the page never writes a figure of its own for one.
  claim if result == :shortened { facts.is_paired(answer) }
  claim if facts.is_paired(answer) { result is not :convert(_) | :held(_) }
  claim if facts.is_paired(answer) and facts.lock is none and answer == Answer {} {
    result == :shortened
  }

  // No answer can take a limit that the seller has stated for anything else.
  claim if result is :convert(plan) {
    (limit != :maximum or plan.role == :maximum)
      and (limit != :minimum or plan.role == :minimum)
      and (limit != :window or plan.role == :window)
  }

  // A weight that may be a load is rounded as one, until the editor says that it isn't.
  claim if result is :convert(plan) and facts.may_be_load and limit == :unstated {
    plan.role == :maximum or plan.is_fluid or answer.role == plan.role
  }

  // And nothing is held without a reason.
  claim if facts == Facts { limit: facts.limit, may_be_load: facts.may_be_load } {
    result is :convert(_) or answer.keeps or facts.limit == :unclear
  }

  if facts.lock is some(lock) { return :locked(lock) }
  if answer.keeps { return :spared }
  if facts.is_paired(answer) {
    // The seller's figure was checked against the seller's words, and not against the editor's.
    is_limit = answer.role is not none | some(:measurement)
    return if is_limit { :locked(:already_metric) } else { :shortened }
  }

  if facts.rest_for(facts.sizes(answer))?.has_twin == true { return :locked(:already_metric) }
  if open_question(facts, answer) is some(question) { return :held(question) }

  is_fluid = facts.ounces is some(ounces) and (answer.is_fluid else (ounces == :fluid))
  sizes = facts.sizes(answer)
  role = stated_role(facts.limit_for(sizes))
    else answer.role
    else usual_role(facts.limit_for(sizes), facts.may_be_load and not is_fluid)
    else return :held(:limit)
  :convert(Plan { role, is_fluid, sizes })
}

fn open_question(facts: Facts, answer: Answer) -> Question? {
  if not facts.is_readable { return :unreadable }
  if facts.may_be_trade_size and not answer.is_measurement { return :trade_size }
  if facts.may_be_no_unit and not answer.is_measurement { return :no_unit }
  if facts.past_first is not none and answer.starts_with_count is none { return :count }
  if facts.rest_for(facts.sizes(answer))?.is_readable == false { return :unreadable }
  if answer.is_fluid is none and are_in_doubt(facts.ounces, answer.was_fluid) { return :ounces }
  none
}

table are_in_doubt(ounces: Ounces?, was_fluid: Bool?) -> Bool {
  some(:unclear) | _           => true
  some(:weight)  | some(true)  => true
  some(:fluid)   | some(false) => true
  _              | _           => false
}

pub table stated_role(limit: Limit) -> Role? {
  :maximum => :maximum
  :minimum => :minimum
  :window  => :window
  else     => none
}

table usual_role(limit: Limit, may_be_load: Bool) -> Role? {
  :unclear  | _    => none
  :unstated | true => :maximum
  _         | _    => :measurement
}

// The choices that settle a question. The editor can also keep any amount as it's written.
pub fn choices_for(question: Question, facts: Facts) -> List<Choice> {
  match question {
    :unreadable | :too_small | :unsteady => []
    :trade_size | :no_unit => [:measurement]
    :count if facts.last_only is not none => [:count, :last_only, :no_count]
    :count => [:count, :no_count]
    :ounces => [:weight, :fluid]
    :limit => [:role(:maximum), :role(:minimum), :role(:measurement)]
  }
}

pub proof fn a_choice_settles_its_question(facts: Facts, answer: Answer, question: Question) {
  claim if decide(facts, answer) == :held(question) {
    every choice in choices_for(question, facts) {
      decide(facts, answer.after(choice)) != :held(question)
    }
  }
}

// Once the editor says that an amount is a measurement, the trade's noun has no more say in it.
pub proof fn a_measurement_is_read_like_any_other(facts: Facts, answer: Answer) {
  claim if answer.is_measurement {
    decide(facts, answer) == decide(Facts { ..facts, may_be_trade_size: false }, answer)
  }
}
