// Weights and numbers of batches, as people write them.
import unicode

pub const max_batches = 100_000_000  // in hundredths of a batch

// The upper limits are far beyond any workshop. They keep the arithmetic exact.
pub type Weight = Int where 0 <= it <= 1_000_000_000  // in grams
pub type Batches = Int where 1 <= it <= max_batches   // in hundredths of a batch

pub const one_batch = 100

// Reads a number with a decimal point or a decimal comma, in units of its last allowed place.
// Extra places are refused even if they're zeros, because "1.000" may mean a thousand.
fn parse_scaled(text: Str, places: Size) -> Int? {
  number = text.replace(",", ".")
  (whole, after_point) = number.cut('.')
  fraction = after_point else ""
  if whole.is_empty() or after_point == "" or fraction.size > places { return none }
  digits = try "{whole}{fraction.pad_end(places, '0')}".parse_digits(10)
  Int.of(digits)
}

// Reads "500 g" or "4.4 kg".
pub fn parse_weight(text: Str) -> Weight? {
  lower = text.lower_ascii()
  if lower.strip_suffix("kg") is some(kilograms) {
    return Weight.of(try parse_scaled(kilograms.trim(), 3))
  }

  grams = try lower.strip_suffix("g")
  Weight.of(try parse_scaled(grams.trim(), 0))
}

// In the stock count and the waste log, a bare number is in grams.
pub fn parse_count(text: Str) -> Weight? {
  parse_weight(text) else Weight.of(try parse_scaled(text, 0))
}

pub fn parse_batches(text: Str) -> Batches? { Batches.of(try parse_scaled(text, 2)) }

// Whether this is only a number, with or without g or kg. It needn't be one that can be read.
pub fn is_bare_amount(text: Str) -> Bool {
  lower = text.lower_ascii()
  signed = unicode.trim(lower.strip_suffix("kg") else lower.trim_suffix("g"))
  number = (signed.strip_prefix("-") else signed.trim_prefix("+")).replace(",", ".")
  (whole, fraction) = number.cut('.')
  digits = "{whole}{fraction else ""}"
  not digits.is_empty() and digits.bytes.all(byte => byte.is_digit())
}

// Returns "1 batch", "0.5 batches" and so on.
pub fn batches_text(hundredths: Size) -> Text {
  if hundredths == one_batch { return "1 batch" }
  number = "{hundredths / one_batch}.{(hundredths % one_batch).zero_pad(2)}"
  "{number.without_trailing_zeros()} batches"
}
