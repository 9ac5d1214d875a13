import ./shows { barrier, sets, track }

test "a lamp stays at its level until it's told otherwise" {
  cues = [sets([]), sets([(1, 50)]), sets([(1_024, 100)]), sets([(1, 0)]), sets([])]
  expect track(cues, 1) == [0, 50, 50, 0, 0]
  expect track(cues, 1_024) == [0, 0, 100, 100, 100]
}

test "a barrier inherits nothing, and its own levels carry forward" {
  cues = [sets([(1, 50), (2, 60)]), barrier([(2, 30)]), sets([])]
  expect track(cues, 1) == [50, 0, 0]
  expect track(cues, 2) == [60, 30, 30]
}

test "what changed includes a lamp that a barrier put out, but not one that stayed the same" {
  cues = [sets([(9, 50), (2, 60)]), barrier([(2, 60), (1_024, 5), (1, 10)])]
  expect changes_between(look_of(cues, 0), look_of(cues, 1)) == [
    LevelChange { channel: 1, from: 0, to: 10 },
    LevelChange { channel: 9, from: 50, to: 0 },
    LevelChange { channel: 1_024, from: 0, to: 5 },
  ]
}
