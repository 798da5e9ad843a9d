// Counts the letters that must be added, dropped, changed or swapped with a neighbor to turn one
// word into the other. Returns none if that's more than `limit`.
pub fn at_most(a: [Char], b: [Char], limit: Int) -> Int? {
  if (a.size - b.size).abs() > limit { return none }

  // Each letter that only one word has takes an edit. That settles most pairs without the table.
  (in_a, in_b) = (letter_bits(a), letter_bits(b))
  if max((in_a & ~in_b).count_ones(), (in_b & ~in_a).count_ones()) > limit { return none }

  // The entry at i * width + j is the distance between a[..i] and b[..j].
  width = b.size + 1
  var distances = List.filled((a.size + 1) * width, 0)
  for j in 0..width { distances[j] = j }
  for i in 1..=a.size {
    distances[i * width] = i
    for j in 1..width {
      at = i * width + j
      changed = distances[at - width - 1] + if a[i - 1] == b[j - 1] { 0 } else { 1 }
      distances[at] = min(changed, min(distances[at - width], distances[at - 1]) + 1)
      if i > 1 and j > 1 and a[i - 1] == b[j - 2] and a[i - 2] == b[j - 1] {
        distances[at] = min(distances[at], distances[at - 2 * width - 2] + 1)
      }
    }

    if distances[i * width..(i + 1) * width].all(distance => distance > limit) { return none }
  }

  total = distances[distances.size - 1]
  if total <= limit { total } else { none }
}

// Letters that share a bit count as one, which can only make two words look closer.
fn letter_bits(word: [Char]) -> u64 {
  var bits: u64 = 0
  for letter in word { bits |= u64(1) << (Int(letter) % 64) }
  bits
}
