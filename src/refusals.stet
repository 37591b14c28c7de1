// Why a text was refused, and what the user is told.
import ./limits { Limit }
import ./words

pub type Refusal = malformed | over_limits(SomeLimits)
pub type SomeLimits = List<Limit> where it.size > 0

// Chooses the refusal for a text that couldn't be parsed. A calculation is told its limits even if
// it's malformed too. A lone number has none, even if it's mistyped.
pub fn choose(text: Str) -> Refusal {
  if not words.has_operator_or_parenthesis(text.trim()) { return :malformed }
  exceeded = limits.exceeded_by(text)
  if exceeded.is_empty() { :malformed } else { :over_limits(exceeded) }
}

pub fn Refusal.message(self) -> Text {
  match self {
    :malformed => "That isn't a number. Try 0.1, -2.5e-7, 0x3f800000, inf, nan or 0.1+0.2."
    :over_limits(exceeded) => "A calculation may have only {exceeded.map(in_words).join(" and ")}."
  }
}

fn in_words(limit: Limit) -> Text {
  match limit {
    :numbers => "{limit.most} numbers"
    :characters => "{limit.most.with_commas()} characters"
    :exponent => "exponents from -{limit.most} to {limit.most}"
  }
}
