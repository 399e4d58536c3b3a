test celsius {
  273_150 => "0.00"
  273_154 => "0.00"
  273_155 => "0.01"
  273_145 => "0.00"
  273_144 => "-0.01"
  173_150 => "-100.00"
}

test watts {
  14_997, 3                                        => "0.00"
  15_000, 3                                        => "0.01"
  1_600_000_000_000_000_000_000, 1_000_000_000_000 => "1600.00"
}
