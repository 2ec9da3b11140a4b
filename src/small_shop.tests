// A small workshop for the tests, in which each ingredient's gap can be set directly.
import ./findings { Evidence }
import ./tolerance { Tolerance }
import ./usage
import ./workshop

const recipes = """
  flavor Pistachio
    4500 g Base
    500 g Pistachio paste
    10 g Salt
  flavor Hazelnut
    4500 g Base
    400 g Hazelnut paste
  flavor Lemon
    1000 g Sugar
    1500 g Lemon juice
  base Base yields 9 kg
    8000 g Milk
    2000 g Sugar
  """

// The positions of the flavors, and of the one base.
pub const pistachio = 0
pub const hazelnut = 1
pub const lemon = 2
pub const base = 0

pub data Gaps {
  milk: Int = 0,
  sugar: Int = 0,
  pistachio_paste: Int = 0,
  hazelnut_paste: Int = 0,
  lemon_juice: Int = 0,
  salt: Int = 0,
}

// The book has 2.5 batches of pistachio, 2 of hazelnut and 1 of lemon.
pub fn evidence_with(gaps: Gaps) -> Evidence {
  shop = workshop.read(
    recipes,
    "date,recipe,batches\nMon,Pistachio,2\nTue,Pistachio,0.5\nTue,Hazelnut,2\nWed,Lemon,1",
    """
      item,opening,delivered,closing
      Milk,{1_018_000 + gaps.milk},,1000000
      Sugar,{1_005_500 + gaps.sugar},,1000000
      Pistachio paste,{1_001_250 + gaps.pistachio_paste},,1000000
      Hazelnut paste,{1_000_800 + gaps.hazelnut_paste},,1000000
      Lemon juice,{1_001_500 + gaps.lemon_juice},,1000000
      Salt,{1_000_025 + gaps.salt},,1000000
      Base,0,,0
      """,
  )
  findings.gather(shop, usage.compare(shop), Tolerance { percent: 2, grams: 10 })
}
