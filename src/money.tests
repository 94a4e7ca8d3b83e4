fn to_hundreds(direction: Direction) -> List<Money> {
  amounts: List<Money> = [0, 0.01, 49.99, 50, 100, 100.01]
  amounts.map(amount => Rounding { direction, multiple: 100 }.apply(amount))
}

expect to_hundreds(:up) == [0, 100, 100, 100, 100, 200]
expect to_hundreds(:down) == [0, 0, 0, 0, 100, 100]
expect to_hundreds(:nearest) == [0, 0, 0, 100, 100, 100]

test "no_rounding changes nothing" (amount: Amount) { expect no_rounding.apply(amount) == amount }
