import ../testing/trials { all_passages, is_fair, slowest_reaction_ticks }

test "the careful paddler gets through every passage, at once or at her slowest" {
  set_time_limit(120s)
  reaction_ticks = each(0, slowest_reaction_ticks)
  expect all_passages().filter(it => not is_fair(it.0, it.1, reaction_ticks, 0)) == []
}

test "she does at any reaction in between too, wherever the ticks fall" {
  set_time_limit(120s)
  for n, (obstacle, spacing) in all_passages() {
    expect is_fair(obstacle, spacing, n % (slowest_reaction_ticks + 1), n % 79)
  }
}

// These show that the trial can fail.
test "a passage isn't fair if its lookout is too far off, or the paddler too slow" {
  reef = Obstacle { stretch: :reef, from: 0, gaps: [2] }
  expect is_fair(reef, Spacing { drums: 3, lead: 2 }, 75, 0)
  expect not is_fair(reef, Spacing { drums: 4, lead: 2 }, 75, 0)
  expect not is_fair(reef, Spacing { drums: 3, lead: 2 }, 150, 0)
}

test "nor is one that ends while the drums are busy" {
  reef = Obstacle { stretch: :reef, from: 0, gaps: [2] }
  expect not is_fair(reef, Spacing { drums: 3, lead: 60 }, 75, 0)
}
