// A pass counts for -log2(1 - p) points, up to 5, here in thousandths.
test surprise {
  0.0  => 0
  0.1  => 152
  0.5  => 1000
  0.95 => 4322
  0.99 => 5000
  1.0  => 5000
}
