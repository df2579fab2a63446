// What the page says about each mark.
import ./rules/figures { Role }
import ./rules/marks { Mark }
import ./rules/pairs { Obstacle }
import ./rules/verdicts { Answer, Choice, Lock, Plan, Question, stated_role }

pub fn title_of(mark: Mark, answer: Answer) -> Text {
  match mark.verdict {
    :convert(plan) if is_precaution(mark, plan, answer) => "Possible load"
    :convert(plan) => role_label(plan.role)
    :shortened => "Shortened to metric"
    :locked(:trade_size) => mark.finding.sighting?.trade.label else "Trade size"
    :locked(lock) => lock_label(lock)
    :spared => "Kept by you"
    :held(question) => question_title(question)
  }
}

fn is_precaution(mark: Mark, plan: Plan, answer: Answer) -> Bool {
  plan.role == :maximum
    and answer.role is none
    and mark.finding.facts.limit_for(plan.sizes) == :unstated
}

pub table role_label(role: Role) -> Str {
  :measurement => "Measurement"
  :maximum     => "Maximum"
  :minimum     => "Minimum"
  :window      => "Safe range"
}

table lock_label(lock: Lock) -> Str {
  :model_number   => "Model number"
  :thread         => "Thread size"
  :phrase         => "Protected name"
  :trade_size     => "Trade size"
  :already_metric => "Already has metric"
}

pub table question_title(question: Question) -> Str {
  :unreadable => "No clear number"
  :trade_size => "Trade size or measurement?"
  :no_unit    => "Is this a measurement?"
  :count      => "Is the first number a count or a name?"
  :ounces     => "Ounces of weight or of volume?"
  :limit      => "Which kind of limit?"
  :too_small  => "Too small to write"
  :unsteady   => "Not safe to rewrite"
}

pub fn reason_for(mark: Mark, answer: Answer) -> Text {
  facts = mark.finding.facts
  phrases = facts.rest_for(facts.sizes(answer))?.reading.phrases else mark.finding.phrases
  cues = phrases.map(cue => "“{cue}”").join(" and ")
  noun = mark.finding.sighting?.noun else ""
  match mark.verdict {
    :convert(plan) if is_precaution(mark, plan, answer) =>
      "Nothing says what this weight is. It may be a load, so it only rounds down."
    :convert(plan) if stated_role(facts.limit_for(plan.sizes)) is not none =>
      "The seller says {cues}. {rounding_of(plan.role)}"
    :convert(plan) if answer.role is not none => "You chose this reading. {rounding_of(plan.role)}"
    :convert(plan) => rounding_of(plan.role)
    :shortened =>
      "The seller gave this size in both systems, so only their own metric figure stays."
    :locked(:already_metric) if facts.is_paired(answer) =>
      "This pair stays whole, since you once said that it's a limit."
    :locked(:already_metric) if mark.finding.obstacle is some(obstacle) =>
      "This pair stays whole. {obstacle_reason(obstacle)}"
    :locked(lock) => lock_reason(lock, noun)
    :spared => "You chose to keep this as the seller wrote it."
    :held(:trade_size) if mark.finding.list_key is not none =>
      "{question_reason(:trade_size, cues, noun)} Your answer covers its whole list."
    :held(:ounces) if facts.ounces != :unclear =>
      "You once corrected the ounces of this sentence, but maybe for another product."
    :held(question) => question_reason(question, cues, noun)
  }
}

table rounding_of(role: Role) -> Str {
  :measurement => "It rounds to the nearest figure."
  :maximum     => "A maximum only rounds down."
  :minimum     => "A minimum only rounds up."
  :window      => "Both ends of a safe range round inward."
}

fn lock_reason(lock: Lock, noun: Str) -> Text {
  match lock {
    :model_number => "This identifies the product, so it stays exactly as it's written."
    :thread => "A thread has no metric equal, so it stays exactly as it's written."
    :phrase => "It's part of one of your protected names, so it stays exactly as it's written."
    :trade_size => "Beside “{noun}”, this is the size that shoppers search for, so it stays."
    :already_metric => "The seller gave a metric amount beside it. That one hasn't been checked."
  }
}

fn obstacle_reason(obstacle: Obstacle) -> Str {
  match obstacle {
    :unequal => "The metric amount beside it isn't its equal, within 5% or 5 °C."
    :says_more => "Shortening it would lose or change something else that the text says."
    :in_doubt => "Its number or its unit could be read in two ways."
    :protected => "It may be part of a model number, or of one of your protected names."
    :trade_size => "It may be a trade size, which shoppers know by name."
    :other_part => "It's part of one limit with another pair, which can't be shortened."
    :unsafe(:maximum) => "It's a maximum, and the seller's metric figure is above it."
    :unsafe(:minimum) => "It's a minimum, and the seller's metric figure is below it."
    :unsafe(:window) => "It's a safe range, and the seller's metric figures may go outside it."
    :unsafe(:unclear) =>
      "It may be a maximum or a minimum, and the seller's metric figure is rounded."
    :unsafe(:unstated | :plain) => "It may be a load, and the seller's metric figure is above it."
  }
}

fn question_reason(question: Question, cues: Str, noun: Str) -> Text {
  match question {
    :unreadable =>
      "The number is missing, or could be read in two ways. Edit the description, or keep it."
    :trade_size => "Beside “{noun}”, this may be a size that shoppers know by name."
    :no_unit =>
      "What follows the number may be a unit, or a word, a mark or part of a model number."
    :count => "It may say how many there are, or name a version or a model, and not say how large."
    :ounces => "Neither the words nor the category say which."
    :limit => "The seller says {cues}, so it isn't clear which way is safe to round."
    :too_small =>
      "Six decimals aren't enough for it at this precision. Edit the description, or keep it."
    :unsteady => "A second run would change this description again. Please reword it."
  }
}

pub table choice_label(choice: Choice) -> Str {
  :keep        => "Keep as written"
  :measurement => "A measurement"
  :count       => "Yes, a count or a name"
  :no_count    => "No, a size"
  :last_only   => "Only the last is a size"
  :weight      => "Weight"
  :fluid       => "Volume"
  :role(role)  => role_label(role)
}
