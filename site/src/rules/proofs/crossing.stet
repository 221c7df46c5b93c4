// Why `meets` can be trusted.
part of plane

// If some place is on both edges, they're found to meet. It lies `i / whole` of the way along the
// first, and `j / whole` along the second.
pub proof fn no_crossing_is_missed(a: Edge, b: Edge, i: Int, j: Int, whole: Int) {
  require whole > 0 and 0 <= i <= whole and 0 <= j <= whole
  require (whole - i) * a.from.x + i * a.to.x == (whole - j) * b.from.x + j * b.to.x
  require (whole - i) * a.from.y + i * a.to.y == (whole - j) * b.from.y + j * b.to.y
  claim a.meets(b)

  ranges_overlap(a.from.x, a.to.x, b.from.x, b.to.x, i, j, whole)
  ranges_overlap(a.from.y, a.to.y, b.from.y, b.to.y, i, j, whole)
  reaches_line(a, b, i, j, whole)
  reaches_line(b, a, j, i, whole)
}

proof fn ranges_overlap(a: Int, b: Int, c: Int, d: Int, i: Int, j: Int, whole: Int) {
  require whole > 0 and 0 <= i <= whole and 0 <= j <= whole
  require (whole - i) * a + i * b == (whole - j) * c + j * d
  claim max(a, b) >= min(c, d) and min(a, b) <= max(c, d)

  mean_is_between(a, b, i, whole)
  mean_is_between(c, d, j, whole)
}

proof fn reaches_line(edge: Edge, line: Edge, i: Int, j: Int, whole: Int) {
  require whole > 0 and 0 <= i <= whole
  require (whole - i) * edge.from.x + i * edge.to.x == (whole - j) * line.from.x + j * line.to.x
  require (whole - i) * edge.from.y + i * edge.to.y == (whole - j) * line.from.y + j * line.to.y
  claim edge.straddles(line)

  spec x = (whole - i) * edge.from.x + i * edge.to.x - whole * line.from.x
  spec y = (whole - i) * edge.from.y + i * edge.to.y - whole * line.from.y
  spec (run, rise) = (line.to.x - line.from.x, line.to.y - line.from.y)
  spec mean = (whole - i) * line.across(edge.from) + i * line.across(edge.to)
  prove mean == run * y - rise * x
  prove x == j * run and y == j * rise
  prove mean == 0
  mean_is_between(line.across(edge.from), line.across(edge.to), i, whole)
}

proof fn mean_is_between(a: Int, b: Int, share: Int, whole: Int) {
  require 0 <= share <= whole
  claim whole * min(a, b) <= (whole - share) * a + share * b <= whole * max(a, b)
}
