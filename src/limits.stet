// The limits on a calculation, which keep its unrounded result small enough to write out.
import ./words

pub table Limit | most: Size {
  numbers       | 50
  characters    | 2_000
  exponent      | 400
}

// This measures any text as if it were a calculation, even a malformed one.
pub fn exceeded_by(text: Str) -> List<Limit> {
  trimmed = text.trim()
  var rest = trimmed.bytes, number_count = 0, has_large_exponent = false
  while not rest.is_empty() {
    word = rest[..words.size_of_first(rest)]
    rest = rest[max(word.size, 1)..]
    if not words.looks_like_number(word) { continue }
    number_count += 1
    if words.has_exponent_beyond(word, Limit.exponent.most) { has_large_exponent = true }
  }

  Limit.all.filter(limit => match limit {
    :numbers => number_count > limit.most
    :characters => trimmed.char_count() > limit.most
    :exponent => has_large_exponent
  })
}
