import ./timer { Timer }

expect ticks_text(7, :tenth) == "0.7 s"
expect ticks_text(7, :half) == "3.5 s"
expect ticks_text(7, :second) == "7 s"

// A quarter of 1.1 s is halfway between two hundredths.
expect exact_time_text(Timer { base: 11 }.ideal(-24)) == "0.28 s"
expect exact_time_text(ExactTime(10 * unit_ratio - 1)) == "1.00 s"
