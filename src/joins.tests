test "among five areas, every chain is followed to its end or into its circle" {
  for code in 0..5.pow(5) {
    targets = List.filled_by(5, area => code / 5.pow(area) % 5)
    for area, end in follow_chains(targets) {
      var path: List<Int> = [area]
      for step in 0..10 { path.push(targets[path[step]]) }
      expect path[5..].has(end)
    }
  }
}

test "a long chain is followed to its end" {
  size = each(1024, 1025, 1026)
  targets = List.filled_by(size, area => min(area + 1, size - 1))
  expect follow_chains(targets).all(end => end == size - 1)
}

test number_groups {
  [0, 1, 2]    => Groups { numbers: [0, 1, 2], heads: [0, 1, 2] }
  [3, 1, 1, 3] => Groups { numbers: [0, 1, 1, 0], heads: [3, 1] }
}
