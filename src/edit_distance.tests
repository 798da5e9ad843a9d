fn between(a: Str, b: Str, limit: Int) -> Int? { at_most(a.char_list(), b.char_list(), limit) }

expect between("mä", "minä", 2) == 2
expect between("mä", "minä", 1) is none
expect between("kesä", each("kseä", "kesa", "kes", "kesän"), 1) == 1

fn plain_distance(a: [Char], b: [Char]) -> Int {
  if a.is_empty() or b.is_empty() { return a.size + b.size }
  changed = plain_distance(a[1..], b[1..]) + if a[0] == b[0] { 0 } else { 1 }
  best = min(changed, 1 + min(plain_distance(a[1..], b), plain_distance(a, b[1..])))
  is_swap = a.get(1) == b[0] and b.get(1) == a[0]
  if is_swap { min(best, 1 + plain_distance(a[2..], b[2..])) } else { best }
}

type Letter = u8 where 'a' <= it <= 'c'
type ShortWord = List<Letter> where it.size <= 6

test "agrees with the definition" (first: ShortWord, second: ShortWord) {
  a = first.map(letter => Char(letter))
  b = second.map(letter => Char(letter))
  distance = plain_distance(a, b)
  expect at_most(a, b, distance) == distance
  expect at_most(a, b, distance - 1) is none
}

test "agrees with the definition on words that have few letters in common" {
  // In Unicode, ä is 128 places after d, so the two share a bit.
  words = ["", "d", "ä", "däd", "kesä", "sade", "äiti", "öö", "25", "käsi"]
  (a, b) = (each(words).char_list(), each(words).char_list())
  distance = plain_distance(a, b)
  expect at_most(a, b, distance) == distance
  expect at_most(a, b, distance - 1) is none
}
