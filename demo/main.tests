test "the demo fades, spares its events, and then discards" {
  expect main() == 0
  printed = Console.print.calls.map(call => call.args.t).join("\n")
  expect printed.contains("day 128  4444444!44444444444444444444!43333333322221111##\n")
  expect printed.contains("Discarded 2560 readings, from day 0 to 26.")
}
