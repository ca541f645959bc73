import ./rates { rate_named }

// The total of these values, as a frame at 48.
fn total_at_48(operation: Operation, texts: Str) -> Int {
  terms = texts.words().map(text => values.parse(text, Context {}).as_length())
  landing = total(terms[0], operation, terms[1..]).land(rate_named("48"))
  expect landing.is_exact()
  landing.frame
}

test total_at_48 {
  :add, "10@24 3@24 1@48"      => 27
  :subtract, "10@24 3@24 1@48" => 13
  :subtract, "0@24 -3@24"      => 6
  :add, "0@24 1@25 24@25"      => 48
  :subtract, "0@24 1@25 24@25" => -48
}
