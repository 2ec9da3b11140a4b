// Recipes and headers, from which the tests of the command put their files together.

pub const white_base = "base White base yields 10000 g\n  8000 g Milk\n  2000 g Sugar\n"

// Each of these two needs `white_base` beside it.
pub const pistachio = "flavor Pistachio\n  4500 g White base\n  500 g Pistachio paste\n"
pub const hazelnut = "flavor Hazelnut\n  4500 g White base\n  500 g Hazelnut paste\n"

// A whole recipes file, in which a batch of Plain comes to 500 g of milk.
pub const plain = "base Base yields 1 kg\n1 kg Milk\nflavor Plain\n500 g Base"

// Each of these returns a file that has these rows under the usual header.
pub fn book_of(rows: Str) -> Text { "date,recipe,batches\n{rows}" }
pub fn stock_of(rows: Str) -> Text { "item,opening,delivered,closing\n{rows}" }
pub fn waste_of(rows: Str) -> Text { "date,item,amount,reason\n{rows}" }
