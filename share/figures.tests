expect one_in(1.0) == "1 in 1"
expect one_in(0.8) == "1 in 1.25"
expect one_in(0.002) == "1 in 500"
expect one_in(0.00042) == "1 in 2,380"
expect one_in(0.0010001) == "1 in 1,000"
expect one_in(0.0000010001) == "1 in 1 million"
expect one_in(4e-10) == "1 in 2.5 billion"
expect one_in(1e-90) == "1 in 1 × 10⁹⁰"

expect percent(0.0) == "0%"
expect percent(1.0) == "100%"
expect percent(0.12345) == "12.3%"
expect percent(0.00042) == "0.042%"
expect percent(4.2e-12) == "4.2 × 10⁻¹²"

expect times(2.5) == "2.5×"
expect times(1234.0) == "1,230×"

expect range(0.002, 0.05) == "1 in 500 to 1 in 20"
expect range(0.002, 0.0020001) == "1 in 500"
expect share(0.526) == "53%"
expect share(0.004) == "under 1%"
