import ../examples { study_of }

test "one bad record shows in its band, however many good ones share it" {
  good = "1,2,3\n"
  text = "{good.repeat(120)}\n{good.repeat(29)}1,2\n{good.repeat(248)}1,2,3,4\n"
  bands = bands_of(study_of(text), 4)
  expect bands.map(it => (it.fewest, it.most)) == [(3, 3), (1, 3), (3, 3), (3, 4)]
  expect bands.map(it => it.stretch) == [none, 1, none, 2]
}

test "a runaway record is one patch over all of its bands" {
  bands = bands_of(study_of("a,b\n1,2\n\"3,4\n5,6\n7,8\n"), 100)
  expect bands.map(it => it.is_continued) == [false, false, false, true, true]
  expect patches_of(bands) == [Patch { first: 2, end: 5, stretch: 0 }]
}
