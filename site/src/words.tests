import ./rules/carrier { Step }

test "a mishap is told with the right places and miles" {
  district = puzzle.make(:stroll, 1)
  var walker = Ramble(district.posts, district.start)
  for exit in [2, 0, 0] { walker.make(:walk(exit)) }

  // He goes from Oakley to Ickford by Posts A, D, C and B, where A and B alone would do.
  steps = [(4, 0), (0, 0), (3, 2), (2, 1), (1, 2)].map(((place, exit)) => Step { place, exit })
  late = Journey { from: 4, goal: 5, steps, miles: 14, end: 5, ending: :late }
  expect mishap(district, walker, late)
    == "He reached Ickford, but it took 14 miles and should have been 6."
  expect suspects(district, walker, late) == "At least one of Posts A, B, C and D misled him."
  expect mishap(district, walker, Journey { ..late, end: 3, ending: :no_sign })
    == "He followed the signs for Ickford to Post D, which doesn't mention it."
}
