// The textbook table of edit distances, in which a swap of neighbors is one edit.
pub fn edit_distance(a: Str, b: Str) -> Int {
  var cost = List.filled_by(a.size + 1, i => List.filled_by(b.size + 1, j => i + j))
  for i in 1..=a.size {
    for j in 1..=b.size {
      changed = cost[i - 1][j - 1] + if a[i - 1] == b[j - 1] { 0 } else { 1 }
      cost[i][j] = min(changed, min(cost[i - 1][j], cost[i][j - 1]) + 1)
      if i > 1 and j > 1 and a[i - 1] == b[j - 2] and a[i - 2] == b[j - 1] {
        cost[i][j] = min(cost[i][j], cost[i - 2][j - 2] + 1)
      }
    }
  }

  cost[a.size][b.size]
}

fn is_neighbor(key: Str, taken: Str) -> Bool {
  not neighbors(key, :until_found, other => other == taken).is_empty()
}

test "each kind of slip is found, at either end and in the middle" {
  expect is_neighbor("ACDE", each("XCDE", "ACXE", "ACDX"))
  expect is_neighbor("ACDE", each("CADE", "ADCE", "ACED"))
  expect is_neighbor("ACDE", each("CDE", "ADE", "ACD"))
  expect is_neighbor("ACDE", each("XACDE", "ACCDE", "ACDEX"))
}

test "the key itself isn't a neighbor, and nor is one that's two slips away" {
  expect not is_neighbor("AACD", each("AACD", "XACX", "DACA", "ACDA", "AA", "AACDXX"))
}

test "neighbors are just the keys at an edit distance of one, among all short keys" {
  var keys: List<Text> = [""]
  for at in 0..40 {
    for character in ["0", "A", "Y"] { keys.push(keys[at] + character) }
  }

  for key in keys {
    for taken in keys {
      expect is_neighbor(key, taken) == (edit_distance(key, taken) == 1)
    }

    expect Set.of(neighbors(key, :in_full, other => keys.has(other)))
      == Set.of(keys.filter(other => edit_distance(key, other) == 1))
  }
}
