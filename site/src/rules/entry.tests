expect tidy_base_time(" 8.500 ") == "8.5"
expect tidy_base_time("8.050") == "8.05"
expect tidy_base_time("1,000") == "1,0"

test "zeros that aren't decimals are left alone" {
  for typed in ["", "100", "+100", "1e100", "1.0e100", "1 000", "100."] {
    expect tidy_base_time(typed) == typed
  }
}

expect tidy_print_length(" 240.00 ", false) == "240"
expect tidy_print_length("240,0", true) == "240"

test "a length that isn't a whole number with zeros after it is left alone" {
  for typed in ["", "200", ".0", "240.01", "240.10", "240.0.0", "240,000", "2.0e2"] {
    expect tidy_print_length(typed, false) == typed
  }
}
