fn after(guesses: Str) -> Int {
  left(guesses.replace(" ", "").bytes.map(guess => guess == 'R'))
}

expect after("") == 3 and after("RW") == 2 and after("RWRW") == 1 and after("RWRWW") == 0

test "a shape gives a life back at its sixth right answer, up to three" {
  expect after("WWRRRR RRRRR") == 1 and after("WWRRRR RRRRRR") == 2
  expect after("WWRRRR RRRRRR RRRRRR") == 3 and after("WWRRRR RRRRRR RRRRRR RRRRRR") == 3
  expect after("RRRRRR W") == 2
}

test "six right in a row give nothing back unless they're on one shape" {
  expect after("WRRRRR R") == 2 and after("WRRRRR RRRRRW") == 1 and after("RRRRRW WRRRRR") == 1
}

expect after("WWWRRR RRRRRR") == 0
