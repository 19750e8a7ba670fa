test "the closed tube is in B flat" {
  expect fundamental(0) == 58_273
  expect rung(4, 0) == 233_092
}

test "the tube grows by twice the slide's extension" { expect length(100) - length(0) == 200 }

test "every millimeter of slide lowers the ladder" {
  for slide in 0..reach { expect fundamental(slide + 1) < fundamental(slide) }
}

test "the slide for a rung's pitch is the slide that made it" (harmonic: Harmonic, slide: Slide) {
  expect slide_for(harmonic, rung(harmonic, slide)) == slide
}

test "a pitch that's out of reach gets the nearer end of the slide" {
  expect slide_for(4, 300_000) == 0
  expect slide_for(4, 100_000) == reach
}
