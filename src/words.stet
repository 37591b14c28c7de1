// What a text looks like, before anything has been parsed. A word is a run of characters that could
// be one number with no sign. The text may be malformed, or huge, so this reads no number's value.
import ./patterns

const signs = ascii_set("+-")
const word_characters = ascii_set_where(c => c is '0'..='9' | '.' | 'a'..='z' | 'A'..='Z')

// What an e in a word stands for. With `neither`, the word has no exponent to break a limit, but a
// sign after its e isn't taken for an operator. No such word is a number, so that only decides
// which refusal a text gets.
type RoleOfE =
  | exponent_marker  // with no 0x, as in 1.5e
  | digit            // with 0x and any count of hexadecimal digits, as in 0x3f8000e
  | neither          // with 0x and anything else, as in 0x.5e

fn role_of_e(word: [u8]) -> RoleOfE {
  if not patterns.has_prefix(word) { return :exponent_marker }
  if word[2..].all(c => c.to_digit(16) is not none) { :digit } else { :neither }
}

fn ends_in_e(word: [u8]) -> Bool { word.last() is some('e' | 'E') }

// The size of the word at the text's start, including its exponent's sign. It's 0 if there's none.
pub fn size_of_first(text: [u8]) -> Size {
  size = text.skip(0, word_characters)
  word = text[..size]
  if ends_in_e(word) and text.get(size) is some('+' | '-') and role_of_e(word) == :exponent_marker {
    return text.skip(size + 1, word_characters)
  }

  size
}

pub fn looks_like_number(word: [u8]) -> Bool {
  word.first() is some('0'..='9' | '.')
    or ["inf", "infinity", "nan"].any(name => word.equals_no_case_ascii(name))
}

// Whether the word has an exponent, of either sign, that's further than this from zero.
pub fn has_exponent_beyond(word: [u8], most: Size) -> Bool {
  if role_of_e(word) != :exponent_marker { return false }
  marker = word.find_where(c => c is 'e' | 'E') else return false
  digits = word[marker + 1..].trim_chars(signs)
  if digits.is_empty() or not digits.all(c => c.is_digit()) { return false }
  size = digits.parse_digits(10) else return true  // It doesn't even fit in an Int.
  size > most
}

// A leading sign isn't an operator. Nor is one straight after an e, unless that e is a digit.
pub fn has_operator_or_parenthesis(text: [u8]) -> Bool {
  var rest = text[text.skip(0, signs)..]
  loop {
    word = rest[..rest.skip(0, word_characters)]
    next = rest.get(word.size) else return false
    if next is '(' | ')' | '*' | '/' { return true }
    if signs.has(next) and (not ends_in_e(word) or role_of_e(word) == :digit) { return true }
    rest = rest[word.size + 1..]
  }
}

test "an e is an exponent's marker, a digit or neither" {
  (text, word, has_exponent, has_operator) = each(
    ("1.5e-500", "1.5e-500", true, false),
    ("0x3f8000e-500", "0x3f8000e", false, true),
    ("0x.5e-500", "0x.5e", false, false),
    ("0x.5e500", "0x.5e500", false, false),
  )
  expect size_of_first(text) == word.size
  expect has_exponent_beyond(word, 400) == has_exponent
  expect has_operator_or_parenthesis(text) == has_operator
}
