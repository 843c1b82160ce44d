import ../testing/studies { study_of }
import ./analysis { analyze }

test "one bad record shows in its band, however many good ones share it" {
  good = "1,2,3\n"
  text = "{good.repeat(120)}\n{good.repeat(29)}1,2\n{good.repeat(248)}1,2,3,4\n"
  bands = bands_of(study_of(text), 4)
  expect bands.map(it => (it?.fewest, it?.most)) == [(3, 3), (1, 3), (3, 3), (3, 4)]
  expect bands.map(it => it?.stretch) == [none, 1, none, 2]
}

test "a runaway record is one patch over all of its bands" {
  bands = bands_of(study_of("a,b\n1,2\n\"3,4\n5,6\n7,8\n"), 100)
  expect bands.map(it => it?.is_continued) == [false, false, false, true, true]
  expect patches_of(bands) == [Patch { first: 2, end: 5, stretch: 0 }]
}

test "skipped lines keep their share of the strip, with no bar" {
  study = analyze("Sales\n".repeat(4) + "a,b\n1,2\n3,4\n5\n6,7\n", none, skipped_lines: 4).study
  expect bands_of(study, 3).map(it => it?.fewest) == [none, 2, 1]
  expect patches_of(bands_of(study, 100)) == [Patch { first: 7, end: 8, stretch: 0 }]
}
