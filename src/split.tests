fn scored(right: Int, tries: Int) -> Tally { Tally { right, missed: tries - right } }

test "a split needs two neighbors that were each given five times" {
  expect stronger_bottle([Tally {}, scored(4, 5), scored(3, 5), Tally {}]) == 1
  expect stronger_bottle([scored(4, 4), scored(3, 5)]) is none
  expect stronger_bottle([scored(4, 5), scored(0, 4)]) is none
  expect stronger_bottle([scored(5, 5), Tally {}, scored(0, 5)]) is none
}

test "one bottle on the wrong side of two in three spoils a split, however seldom it was given" {
  expect stronger_bottle([scored(2, 3), scored(4, 6), scored(0, 5), scored(1, 2)]) == 1
  expect stronger_bottle([scored(1, 2), scored(6, 6), scored(0, 5)]) is none
  expect stronger_bottle([scored(6, 6), scored(0, 5), scored(1, 1)]) is none
}

test "a score under one in three counts as one in three" {
  expect Split.of(Row.of([4.0, 1.0]), [scored(6, 6), scored(each(0, 1, 2), 6)])?.threshold == 2.0
}

test "rounding never takes the threshold out of the split" {
  expect Split.of(Row.of([1.25, 1.0]), [scored(4, 6), scored(0, 5)])?.threshold == 1.2
  expect Split.of(Row.of([1.2, 1.0]), [scored(4, 6), scored(0, 5)])?.threshold == 1.2
  expect Split.of(Row.of([1.25, 1.0]), [scored(6, 6), scored(3, 5)])?.threshold == 1.1
}

test "a split that no number of two digits fits is ignored" {
  expect Split.of(Row.of([1.09, 1.0]), [scored(6, 6), scored(0, 5)]) is none
}

test "the widest step that a row can have still gets a threshold" {
  expect Split.of(Row.of([100.0, 5e-324]), [scored(6, 6), scored(0, 5)])?.threshold == 2.2e-161
}
