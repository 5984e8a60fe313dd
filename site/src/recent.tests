import ./helpers { design_of }

// A different design for each number below 1,296.
fn numbered(number: Int) -> Design {
  digits = [1, 6, 36, 216].map(place => number / place % 6)
  design_of(digits.map(digit => "{"BbRrGg"[digit..digit + 1]}").join(""))
}

test "a thousand designs are kept, and the one that was used longest ago goes first" {
  var recent = Recent {}
  for number in 0..1000 { recent.remember(numbered(number)) }
  recent.remember(numbered(0))
  expect recent.designs() == List.filled_by(1000, at => numbered((at + 1) % 1000))
  recent.remember(numbered(1000))
  expect recent.designs()[0] == numbered(2)
  expect recent.designs()[997..] == [999, 0, 1000].map(numbered)
}

test "going back and forth between two designs crowds out no others" {
  var recent = Recent {}
  for number in [0, 1, 2, 1, 2, 1] { recent.remember(numbered(number)) }
  expect recent.designs() == [0, 2, 1].map(numbered)
}
