test "a count is in grams unless it says kg" {
  expect parse_count(each("4400", "4400g", "4400 g", "4.4 kg", "4,4kg", "4.400 KG")) == 4400
  expect parse_count("0") == 0
  expect parse_count("1000000 kg") == 1_000_000_000
}

test "a weight that could be misread is refused" {
  expect parse_count(each("1.000", "1,500 g", "0.5 g", "1.0005 kg", "1.000,5 kg", "1 000")) is none
  expect parse_count(each("", "g", "kg", "-5", "+5", "5 l", "5 mg", "5. kg", "1e3")) is none
  expect parse_count(each("1000000001", "99999999999999999999 kg")) is none
}

test "batches may have two decimal places" {
  expect parse_batches("2") == 200
  expect parse_batches(each("0.5", "0,50")) == 50
  expect parse_batches(each("", "0", "-1", "1.000", "two", "1000000.01")) is none
}

test "batches are printed without needless zeros" {
  expect batches_text(100) == "1 batch"
  expect batches_text(50) == "0.5 batches"
  expect batches_text(1000) == "10 batches"
}

test "printed batches read back the same" (batches: Batches) {
  text = batches_text(batches)
  expect parse_batches(text.cut(' ').0) == batches
}
