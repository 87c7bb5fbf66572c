fn span(start: Size, end: Int) -> Span { Span { start, end } }

test "a span has its start and not its end" {
  expect span(2, 6).within([1, 2, 5, 6]) == [2, 5]
  expect span(3, each(1, 3, 5)).within([1, 2, 5, 6]).is_empty()
}

test "a span is only cut at steps inside it" {
  expect span(2, 9).divided([0, 2, 4, 7, 9]) == [span(2, 4), span(4, 7), span(7, 9)]
  expect span(2, 9).divided([]) == [span(2, 9)]
}

test "spans that overlap are merged, and those that only touch aren't" {
  expect merged([span(9, 12), span(0, 6), span(5, 9), span(1, 2)]) == [span(0, 9), span(9, 12)]
}

test "spans cover their starts and not their ends" {
  covered =
    List<Size>.filled_by(10, step => step).filter(step => cover([span(2, 4), span(6, 7)], step))
  expect covered == [2, 3, 6] and not cover([], 0)
}
