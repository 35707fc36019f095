import ./reading

type Edge = Int where 0 <= it <= 20
type Width = Int where 1 <= it <= 8

fn layout_of(blocks: [(Edge, Width)]) -> Layout {
  Layout.of(
    reading.parse(blocks.map(((low, width)) => "block {low} {low + width} 1 - B").join("\n"))
  )
}

test "a block inside another hides no overlap, and makes no gap" {
  layout = layout_of([(0, 8), (1, 1), (5, 5), (10, 2), (15, 1)])
  expect layout.overlaps == [Range { low: 1, high: 2 }, Range { low: 5, high: 8 }]
  expect layout.gaps == [Range { low: 12, high: 15 }] and layout.rows[3].gap_above == 3
  expect layout.next_overlap(0) == 1 and layout.next_overlap(2) == 0
}

test "a gap is listed beside the block that ends at it, and not one inside that" {
  expect layout_of([(0, 8), (1, 1), (10, 2)]).rows.map(row => row.gap_above) == [2, 0, 0]
}

test "gaps and overlaps agree with a count of the blocks on each hertz" (
  first: (Edge, Width),
  more: List<(Edge, Width)>,
) {
  blocks = [first] + more
  layout = layout_of(blocks)
  for hertz in 0..30 {
    count = blocks.count(((low, width)) => low <= hertz < low + width)
    is_inside =
      blocks.any(((low, _)) => low <= hertz) and blocks.any(((low, width)) => hertz < low + width)
    expect (layout.extent.low <= hertz < layout.extent.high) == is_inside
    expect layout.gaps.count(gap => gap.low <= hertz < gap.high) == Int(is_inside and count == 0)
    expect layout.overlaps.count(range => range.low <= hertz < range.high) == Int(count > 1)
  }

  for at, row in layout.rows {
    others = List
      .filled_by(layout.rows.size, i => i)
      .filter(
        other => other != at
          and layout.rows[other].span.low < row.span.high
          and row.span.low < layout.rows[other].span.high
      )
    expect if row.overlaps is some(other) { others.has(other) } else { others.is_empty() }
  }
}

test "the first free frequency and the next block's start agree with a search of each hertz" (
  first: (Edge, Width),
  more: List<(Edge, Width)>,
) {
  blocks = [first] + more
  layout = layout_of(blocks)
  for start in 0..30 {
    var free = start
    while blocks.any(((low, width)) => low <= free < low + width) { free += 1 }
    expect layout.first_free(start) == free
    expect layout.next_start(start) == blocks.map(block => block.0).filter(low => low > start).min()
  }
}
