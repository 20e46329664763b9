test "the palette lists the likeliest command first" {
  expect palette("of") == [
    "56  [O]pen [F]ile  (Ctrl+O)",
    "49  [O]pen Recent [F]ile  (Ctrl+R)",
    "28  Switch Pr[of]ile  (Ctrl+K P)",
    "-11  Go t[o] De[f]inition  (F12)",
  ]
}

test "it ignores the case of accented letters" {
  expect palette("RÉS") == ["92  Export [Rés]umé  (Ctrl+E)"]
}
