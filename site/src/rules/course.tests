const course = Course {
  near_edge: 100,
  far_edge: 200,
  ledge_top: 10,
  pit_floor: -50,
  hero_width: 20,
  needs_full_footing: false,
}

fn step(from: (Int, Int), to: (Int, Int), on: Course = course) -> Outcome? {
  on.contact(Spot { front: from.0, height: from.1 }, Spot { front: to.0, height: to.1 })
}

test "a hero lands if any of its width is over the ledge as it comes down" {
  expect step((201, 15), (206, 5)) == :cleared
  expect step((201, 15), (206, 10)) == :cleared
  expect step((196, 15), (201, 10)) == :cleared
  expect step((201, 15), (206, 11)) is none
}

test "touching the edge isn't being over it" {
  expect step((195, 15), (200, 10)) is none
  expect step((200, 15), (205, 5)) == :clipped_corner
}

test "the side stops a hero that's falling, rising, or fast enough to skip the corner" {
  expect step((198, 9), (203, 4)) == :hit_side
  expect step((198, 2), (203, 9)) == :hit_side
  expect step((198, 9), (203, 14)) == :clipped_corner
  expect step((198, 11), (900, -900)) == :clipped_corner
}

test "the near ledge catches a hero whose back is still over it" {
  expect step((119, 3), (124, 0)) == :too_early
  expect step((120, 3), (125, 0)) is none
}

test "a hero that spans both ledges lands on the higher one" {
  narrow = Course { ..course, far_edge: 105 }
  expect step((110, 15), (115, -15), on: narrow) == :cleared
  expect step((110, 15), (115, -15), on: Course { ..narrow, ledge_top: -10 }) == :too_early
}

test "full footing needs the hero's back on the ledge too" {
  strict = Course { ..course, needs_full_footing: true }
  expect step((214, 15), (219, 5), on: strict) == :toehold
  expect step((215, 15), (220, 5), on: strict) == :cleared
}

test "the pit ends a run" {
  expect step((150, -45), (155, -49)) is none
  expect step((150, -45), (155, -50)) == :fell
}
