import ./span { Span }

fn compare(a: Str, b: Str) -> Difference? {
  left = Spellings(a.words().map(word => "{word}"))
  right = Spellings(b.words().map(word => "{word}"))
  difference(left, Span { from: 0, to: left.count() }, right, Span { from: 0, to: right.count() })
}

test "case, punctuation and the encoding of ä make no difference" {
  expect compare("”Päivää!”", "pa\u{308}iva\u{308}a\u{308}") == 0
  expect compare("EU:n", "eun") == 0
  expect compare("–", "–") == 0
}

test "words are alike until over half of their letters differ" {
  expect compare("Helsinkissä", "Helsingissä") == 1
  expect compare("mä", "minä") == 5
  expect compare("ei", "on") is none
  expect compare("kaksi", "2") is none
}

test "a compound may be written as one word or several" {
  expect compare("linja auto asema", "linja-autoasema") == 0
  expect compare("niinku", "niin kuin") == 3
}

test "a word doesn't swallow its neighbor" {
  expect compare(each("ei pitänyt", "pitänyt ei"), "pitänyt") is none
  expect compare("pitänyt", "ei pitänyt") is none
  expect compare("et toi", "että") is none
}

expect is_punctuation(each("–", "...", "?”"))
expect not is_punctuation(each("%", "€", "ö,", "5."))

test "words are faintly alike until over two thirds of their letters differ" {
  (a, b, is_faint) = each(("toi", "tuo", true), ("emmä", "minä", false), ("kaksi", "2", false))
  whole = Span { from: 0, to: 1 }
  expect is_faintly_alike(Spellings([a]), whole, Spellings([b]), whole) == is_faint
}
