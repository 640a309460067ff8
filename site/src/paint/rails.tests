import ../rules/helpers { numbered }

type Across = Int where 0 <= it <= 120
type Down = Int where 140 <= it <= 500
type Span = Int where 5 <= it <= 74
type Cluster = List<(Across, Down, Span)> where it.size <= 6

test "wherever gaps are, each one's tag is on the paper and clear of the others" (
  cluster: Cluster,
) {
  gaps = cluster.map(((x, y, span)) => {
    Gap { rail: 0, near_side: Vector(F64(x), F64(y)), far_side: Vector(F64(x + span), F64(y)) }
  })

  tags = place_tags(numbered(gaps), Kind.all)
  expect tags.map(tag => tag.gap) == gaps
  for i, tag in tags {
    expect tag.left >= 0.0 and 140.0 <= tag.y - 12.0 and tag.y + 12.0 <= 490.0
    for other in tags[..i] {
      is_beside = tag.left >= other.left + other.width or other.left >= tag.left + tag.width
      expect is_beside or (tag.y - other.y).abs() >= 24.0
    }
  }
}
