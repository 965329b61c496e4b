// So many copies of each thickness.
fn copies_of(counts: [Size]) -> List<Thickness> {
  List.filled_by(counts.size, at => List.filled(counts[at], Thickness(at + 1))).flat_map(it => it)
}

test "the limit goes by the ways to split the copies, and not by how many there are" {
  for counts in [List.filled(12, Size(1)), [7, 7, 7, 7], [63, 63], [500]] {
    expect not are_too_many(copies_of(counts))
  }

  for counts in [List.filled(13, Size(1)), [7, 7, 7, 8], [63, 64], List.filled(300, Size(1))] {
    expect are_too_many(copies_of(counts))
  }
}
