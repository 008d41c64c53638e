expect without_spare_zeros(" 8.500 ") == "8.5"
expect without_spare_zeros("8.050") == "8.05"
expect without_spare_zeros("1,000") == "1,0"

test "zeros that aren't decimals are left alone" {
  for typed in ["", "100", "+100", "1e100", "1.0e100", "1 000", "100."] {
    expect without_spare_zeros(typed) == typed
  }
}
