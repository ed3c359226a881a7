const grid = Grid { file_size: 10_000, block_size: 4096 }

expect grid.count() == 3 and Grid { ..grid, file_size: 8192 }.count() == 2
expect grid.span_of(2) == Span { from: 8192, to: 10_000 }

test "a span needs a block only if it has a byte in it" {
  expect grid.cover([Span { from: 0, to: 4096 }]) == [0]
  expect grid.cover([Span { from: 4095, to: 4097 }]) == [0, 1]
  expect grid.cover([Span { from: 4096, to: 4097 }]) == [1]
  expect grid.cover([Span { from: 5000, to: 5000 }]).is_empty()
}

test "overlapping spans in any order need each block once" {
  spans = [Span { from: 9000, to: 10_000 }, Span { from: 1, to: 2 }, Span { from: 0, to: 9 }]
  expect grid.cover(spans) == [0, 2]
}
