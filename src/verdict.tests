fn score(yes: Int, total: Int) -> Score { Score { yes, total } }

fn range(a: Score, b: Score) -> Text {
  gap = gap_between(a, b)
  "{gap.low.to_fixed(4)} to {gap.high.to_fixed(4)}"
}

test "the ranges match the worked examples in Newcombe's paper" {
  expect range(score(48, 80), score(56, 70)) == "0.0524 to 0.3339"
  expect range(score(3, 10), score(9, 10)) == "0.1705 to 0.8090"
  expect range(score(0, 29), score(5, 56)) == "-0.0381 to 0.1926"
  expect range(score(0, 20), score(0, 10)) == "-0.1611 to 0.2775"
}

test "there's no verdict until each version has 20 counted, however lopsided they are" {
  expect judge(score(0, each(0, 19)), score(20, 20)) is :too_few(20)
  expect judge(score(20, 20), score(0, each(0, 19))) is :too_few(20)
  expect judge(score(0, 20), score(20, 20)) is :ahead(:b, _)
  expect judge(score(20, 20), score(0, 20)) is :ahead(:a, _)
}

test "the same rates are unclear on a short list, and clear on a long one" {
  expect judge(score(3, 30), score(6, 30)) is :unclear(_)
  expect judge(score(30, 300), score(60, 300)) is :ahead(:b, _)
}

test "a version is never called ahead unless its rate is higher" (
  a_yes: u8,
  a_rest: u8,
  b_yes: u8,
  b_rest: u8,
) {
  (a, b) = (score(a_yes, Int(a_yes) + a_rest), score(b_yes, Int(b_yes) + b_rest))
  match judge(a, b) {
    :ahead(:a, _) => expect a.yes * b.total > b.yes * a.total
    :ahead(:b, _) => expect b.yes * a.total > a.yes * b.total
    else => {}
  }
}
