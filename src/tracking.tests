import ./shows { barrier, sets, track }

test "a carried change stops at each lamp's next explicit level, or at a barrier" {
  var cues: List<Cue> = [sets([]), sets([]), sets([(1, 20)]), sets([]), barrier([]), sets([])]
  replace_cue(edit cues, 0, sets([(1, 80), (2, 90)]), :carry)
  expect track(cues, 1) == [80, 80, 20, 20, 0, 0]
  expect track(cues, 2) == [90, 90, 90, 90, 0, 0]
}

test "an explicit level stops a carried change even if it only repeated what it inherited" {
  var cues: List<Cue> = [sets([(1, 50)]), sets([(1, 50)])]
  replace_cue(edit cues, 0, sets([(1, 80)]), :carry)
  expect track(cues, 1) == [80, 50]
}

test "a change to one cue only adds just the restoring levels that the next cue needs" {
  var cues: List<Cue> = [sets([(1, 50), (4, 10)]), sets([]), sets([(3, 30)]), sets([])]
  replace_cue(edit cues, 1, sets([(1, 80), (2, 90), (3, 70), (4, 10)]), :cue_only)
  expect track(cues, 1) == [50, 80, 50, 50]
  expect cues[2] == sets([(1, 50), (2, 0), (3, 30)]) and cues[3] == sets([])
}

test "nothing is restored in a barrier, or after the last cue" {
  var cues: List<Cue> = [sets([(1, 50)]), barrier([])]
  replace_cue(edit cues, 0, sets([(1, 80)]), :cue_only)
  expect cues == [sets([(1, 80)]), barrier([])]
  replace_cue(edit cues, 1, sets([(1, 10)]), :cue_only)
  expect cues == [sets([(1, 80)]), sets([(1, 10)])]
}

test "a blackout for one cue only brings the lamps back in the next" {
  var cues: List<Cue> = [sets([(1, 50)]), sets([]), sets([])]
  replace_cue(edit cues, 1, barrier([]), :cue_only)
  expect track(cues, 1) == [50, 0, 50]
}

test "a new cue's levels reach later cues only if they carry" {
  (mode, expected) = each((Mode.carry, [50, 80, 80, 20]), (Mode.cue_only, [50, 80, 50, 20]))
  var cues: List<Cue> = [sets([(1, 50)]), sets([]), sets([(1, 20)])]
  insert_cue(edit cues, 1, sets([(1, 80)]), mode)
  expect track(cues, 1) == expected
}

test "a new barrier darkens later cues only if it carries" {
  (mode, expected) = each((Mode.carry, [50, 0, 0]), (Mode.cue_only, [50, 0, 50]))
  var cues: List<Cue> = [sets([(1, 50)]), sets([])]
  insert_cue(edit cues, 1, barrier([]), mode)
  expect track(cues, 1) == expected
}

test "cutting a barrier changes later cues only if the cut carries" {
  (mode, first, second) = each((Mode.carry, [50, 50], [0, 0]), (Mode.cue_only, [50, 0], [0, 70]))
  var cues: List<Cue> = [sets([(1, 50)]), barrier([(2, 70)]), sets([])]
  remove_cue(edit cues, 1, mode)
  expect track(cues, 1) == first and track(cues, 2) == second
}

test "a cue that moves earlier takes along the light that it inherited" {
  var cues: List<Cue> = [sets([(1, 50)]), sets([(2, 60)]), sets([(3, 70)]), sets([])]
  move_cue(edit cues, 2, 0)
  expect track(cues, 1) == [50, 50, 50, 50]
  expect track(cues, 2) == [60, 0, 60, 60]
  expect track(cues, 3) == [70, 0, 0, 70]
}

test "a barrier that moves later is still a barrier, and needs no levels" {
  var cues: List<Cue> = [sets([(1, 50)]), barrier([]), sets([(2, 60)]), sets([])]
  move_cue(edit cues, 1, 2)
  expect cues == [sets([(1, 50)]), sets([(1, 0), (2, 60)]), barrier([]), sets([(2, 60)])]
}

test "a move adds no restoring level that isn't needed" {
  var cues: List<Cue> = [sets([(1, 50)]), sets([]), sets([])]
  move_cue(edit cues, 0, 0)
  expect cues == [sets([(1, 50)]), sets([]), sets([])]
  move_cue(edit cues, 1, 0)
  expect cues == [sets([(1, 50)]), sets([(1, 50)]), sets([])]
}
