test "an arm keeps its height as the post turns, so the heights give nothing away" {
  arms = [7, 5, 9, 6][..each(3, 4)].map(village => Arm { lines: [Line { village, miles: 1 }] })
  turned = arms[1..] + arms[..1]
  for exit in 0..arms.size {
    expect tier(turned, exit) == tier(arms, (exit + 1) % arms.size)
    expect tier(turned, exit) != tier(arms, exit)
  }
}
