import ./grid { line }

test "a rail may touch the paper's edges, but not cross them" {
  expect Layout([line(0, 140, 900, 490)], 1000).ink_used() == 966
  stray = each(line(0, 139.9, 900, 490), line(0, 140, 900.1, 490), line(0, 140, 900, 490.1))
  expect Layout([stray], 1000) fails Refusal.off_the_paper
}
