// Decides whether an evening belongs to the day that's ending or to the one that's coming.
import ./observance { Observance }

// A tradition's rule for an evening that tomorrow's principal has as its eve.
pub type EveningRule = higher_or_today | higher_or_tomorrow | always_tomorrow

// Why an evening went the way that it did.
pub table EveningReason | is_eve: Bool {
  tomorrow_has_no_eve   | false
  today_is_higher       | false
  tie_goes_to_today     | false
  tie_goes_to_tomorrow  | true
  tomorrow_is_higher    | true
  eves_always_win       | true
}

pub fn decide(rule: EveningRule, today: Observance, tomorrow: Observance) -> EveningReason {
  claim result.is_eve == goes_to_tomorrow(rule, today, tomorrow)
  claim is_true_of(result, rule, today, tomorrow)

  // A feast doesn't lose its evening to a lesser one, unless the tradition asks for that.
  claim if today.level < tomorrow.level and result.is_eve { rule is :always_tomorrow }

  if not tomorrow.rank.has_eve { return :tomorrow_has_no_eve }
  if tomorrow.outranks(today) { return :tomorrow_is_higher }
  match rule {
    :always_tomorrow => :eves_always_win
    _ if today.outranks(tomorrow) => :today_is_higher
    :higher_or_today => :tie_goes_to_today
    :higher_or_tomorrow => :tie_goes_to_tomorrow
  }
}

pub spec fn goes_to_tomorrow(rule: EveningRule, today: Observance, tomorrow: Observance) -> Bool {
  tomorrow.rank.has_eve and match rule {
    :higher_or_today => tomorrow.level < today.level
    :higher_or_tomorrow => tomorrow.level <= today.level
    :always_tomorrow => true
  }
}

pub spec fn is_true_of(
  reason: EveningReason,
  rule: EveningRule,
  today: Observance,
  tomorrow: Observance,
) -> Bool {
  tomorrow.rank.has_eve == (reason is not :tomorrow_has_no_eve) and match reason {
    :tomorrow_has_no_eve => true
    :today_is_higher => today.level < tomorrow.level and rule is not :always_tomorrow
    :tie_goes_to_today => today.level == tomorrow.level and rule is :higher_or_today
    :tie_goes_to_tomorrow => today.level == tomorrow.level and rule is :higher_or_tomorrow
    :tomorrow_is_higher => tomorrow.level < today.level
    :eves_always_win => rule is :always_tomorrow
  }
}
