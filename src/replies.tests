import ./job { Length }

test millimeters {
  0           => "0"
  0.001       => "0.001"
  -0.05       => "-0.05"
  3600        => "3600"
  3600.1      => "3600.1"
  999_999.999 => "999999.999"
  -1_000_000  => "-1000000"
}

test "a length that's sent reads back exactly" (length: Length) {
  expect Millimeters.read(millimeters(length)) == length
}
