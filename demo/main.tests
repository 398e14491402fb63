test "the demo refunds each segment once" {
  expect main() == 0
  expect Console.print.calls.map(call => call.args.t) == [
    "A-1: closed (rejected)",
    "pay.example: pay 253 cents for trip T-17",
    "A-2: paid 253 cents for bridge",
    "pay.example: pay 605 cents for trip T-17",
    "A-3: paid 605 cents for plain",
  ]
}
