test "what's ahead is centered, and what's to the left is on the left" {
  camera = Camera { along: 10.0, across: 8.0 }
  expect camera.project(12.8, 8.0) is some(ahead) and ahead.x == 800.0 and ahead.y.round() == 630.0
  expect camera.project(12.8, 4.0) is some(left) and left.x.round() == 400.0
  expect camera.project(5.0, 8.0) is none
}

test "the fog hides everything that's six meters from the bow" {
  camera = Camera { along: 10.0, across: 8.0 }
  expect camera.clarity(10.0, 8.0) == 1.0
  expect camera.clarity(16.0, 8.0) == 0.0
  expect camera.clarity(10.0, 0.0) == 0.0
}
