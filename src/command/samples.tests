// The files, recipes and headers that several of the command's tests use.
import ../main { Files }

const example_recipes: [u8] = embed "../../example/recipes.txt"
const example_book: [u8] = embed "../../example/book.csv"
const example_stock: [u8] = embed "../../example/stock.csv"

pub fn example() -> Files {
  Files {
    recipes: example_recipes.utf8_lossy(),
    book: example_book.utf8_lossy(),
    stock: example_stock.utf8_lossy(),
  }
}

pub const white_base = "base White base yields 10000 g\n  8000 g Milk\n  2000 g Sugar\n"

// Each of these two needs `white_base` beside it.
pub const pistachio = "flavor Pistachio\n  4500 g White base\n  500 g Pistachio paste\n"
pub const hazelnut = "flavor Hazelnut\n  4500 g White base\n  500 g Hazelnut paste\n"

// A whole recipes file, with no base.
pub const lemon = "flavor Lemon\n  1000 g Sugar\n  1500 g Lemon juice\n"

// A whole recipes file, in which a batch of Plain comes to 500 g of milk.
pub const plain = "base Base yields 1 kg\n1 kg Milk\nflavor Plain\n500 g Base"

// Each of these returns a file that has these rows under the usual header.
pub fn book_of(rows: Str) -> Text { "date,recipe,batches\n{rows}" }
pub fn stock_of(rows: Str) -> Text { "item,opening,delivered,closing\n{rows}" }
pub fn waste_of(rows: Str) -> Text { "date,item,amount,reason\n{rows}" }

// Two batches of Pistachio and one of Hazelnut, with a count that's exact but for this much more
// milk and pistachio paste.
pub fn three_batches(milk: Int = 0, paste: Int = 0) -> Files {
  Files {
    recipes: white_base + pistachio + hazelnut,
    book: book_of("2027-01-04,Pistachio,2\n2027-01-04,Hazelnut,1\n"),
    stock: stock_of(
      "White base,0,,0\nMilk,{10_800 + milk},,0\nSugar,2700,,0\nPistachio paste,{1000 + paste},,0\n"
        + "Hazelnut paste,500,,0\n"
    ),
  }
}
