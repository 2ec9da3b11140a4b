test "a batch is expanded through its bases, whatever is in the refrigerator" {
  shop = workshop.read(
    "base Base yields 3 kg\n3 kg Milk\n1 g Salt\nflavor Coffee\n2 kg Base\n40 g Beans",
    "date,recipe,batches\n",
    "item,opening,delivered,closing\nMilk,0,,0\nSalt,0,,0\nBeans,0,,0\nBase,9 kg,,0",
  )
  all = of_flavors(shop) + of_bases(shop, usage.compare(shop))
  expect all.map(profile => (profile.milligrams, profile.main))
    == [([2_000_000, 667, 40_000], [0, 2]), ([3_000_000, 1000, 0], [0])]
}

test "an ingredient is main from 5% of the batch" {
  expect main_ingredients([901, 50, 49, 0], []) == [0, 1]
}

test "the heaviest ingredient that a recipe names is main, but a pinch beside it isn't" {
  expect main_ingredients([970, 20, 10], [1, 2]) == [0, 1]
}

test "the heaviest ingredient is main even among many" {
  expect main_ingredients(List.filled(30, Milligrams(10)) + [11], []) == [30]
}

// Returns the hundredths of a batch in which a mistake may be found, for a base that yields 9 kg
// and of which the flavors drew 4.5 kg. `count` is its opening, delivered and closing cells.
fn batches_of_base(count: Str) -> Int {
  shop = workshop.read(
    "base Base yields 9 kg\n9 kg Milk\nflavor Plain\n4500 g Base",
    "date,recipe,batches\nMon,Plain,1\nMon,Base,7",
    "item,opening,delivered,closing\nMilk,0,,0\nBase,{count}",
  )
  of_bases(shop, usage.compare(shop))[0].recorded_hundredths
}

test batches_of_base {
  "0,,0"        => 50
  "0,,4500"     => 100
  "0,,4501"     => 101
  "4499,,0"     => 1
  "4500,,0"     => 0
  "0,9000,4500" => 0
  "9000,,0"     => 0
}
