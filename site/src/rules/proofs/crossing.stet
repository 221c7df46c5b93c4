// Why `meets` can be trusted.
part of plane

// If some place is on both edges, they're found to meet. It lies `i / whole` of the way along the
// first, and `j / whole` along the second.
pub proof fn no_crossing_is_missed(a: Edge, b: Edge, i: Int, j: Int, whole: Int) {
  require whole > 0 and 0 <= i <= whole and 0 <= j <= whole
  require (whole - i) * a.from.x + i * a.to.x == (whole - j) * b.from.x + j * b.to.x
  require (whole - i) * a.from.y + i * a.to.y == (whole - j) * b.from.y + j * b.to.y
  claim a.meets(b)

  reaches_line(a, b, i, j, whole)
  reaches_line(b, a, j, i, whole)
}

proof fn reaches_line(edge: Edge, line: Edge, i: Int, j: Int, whole: Int) {
  require whole > 0 and 0 <= i <= whole
  require (whole - i) * edge.from.x + i * edge.to.x == (whole - j) * line.from.x + j * line.to.x
  require (whole - i) * edge.from.y + i * edge.to.y == (whole - j) * line.from.y + j * line.to.y
  claim edge.straddles(line)

  // The shared place is on the line, so the two ends can't both be on one side of it.
  spec mean = (whole - i) * line.across(edge.from) + i * line.across(edge.to)
  prove mean == 0
}
