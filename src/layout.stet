// How a plan's blocks lie along the spectrum: their order, and the gaps and overlaps among them.
import ./plan { BlockId, Plan }
import ./span { Hertz, Span }

// The frequencies from `low` up to, but not including, `high`.
pub data Range { low: Hertz, high: Hertz }

pub fn Range.width(self) -> Int { @high - @low }

pub data Row {
  id: BlockId,
  span: Span,
  // The row of a block that this one overlaps, if there is any.
  overlaps: Size? = none,
  gap_above: Hertz = 0,
}

// Each list runs from the lowest frequency up, and no two gaps or two overlaps touch.
pub data Layout { rows: List<Row>, gaps: List<Range>, overlaps: List<Range>, extent: Range }

pub fn Layout.of(plan: Plan) -> Layout {
  require plan.blocks.size() > 0
  claim plan.is_order(result.rows.map(row => row.id))
  claim every row in result.rows { row.span == plan.span(row.id) }

  var rows = plan.in_order().map(id => Row { id, span: plan.span(id) })
  var gaps = List<Range>(), overlaps = List<Range>()

  // The row that reaches highest so far, which isn't the last one if that lies inside it.
  var highest = 0
  for at in 1..rows.size {
    (span, reach) = (rows[at].span, rows[highest].span.high)
    if span.low > reach {
      gaps.push(Range { low: reach, high: span.low })
      rows[highest].gap_above = span.low - reach
    } else if span.low < reach {
      add_range(edit overlaps, Range { low: span.low, high: min(span.high, reach) })
      rows[at].overlaps = highest
      rows[highest].overlaps = at
    }

    if span.high > reach { highest = at }
  }

  extent = Range { low: rows[0].span.low, high: rows[highest].span.high }
  Layout { rows, gaps, overlaps, extent }
}

fn add_range(edit ranges: List<Range>, range: Range) {
  if edit ranges.last() is some(last) and range.low <= last.high {
    last.high = max(last.high, range.high)
  } else {
    ranges.push(range)
  }
}

// Returns the first row after this one that overlaps another, going round to the top if it has to.
pub fn Layout.next_overlap(self, after: Size) -> Size? {
  later = @rows[after + 1..].find_where(row => row.overlaps is not none)
  if later is some(at) { after + 1 + at } else { @rows.find_where(row => row.overlaps is not none) }
}

// Returns the lowest frequency that's in no block, from `start` up.
pub fn Layout.first_free(self, start: Hertz) -> Hertz {
  if start < @extent.low { return start }
  gap = @gaps.get(@gaps.partition_point(other => other.high <= start))
  max(start, gap?.low else @extent.high)
}

// Returns where the first block that begins above this frequency does.
pub fn Layout.next_start(self, above: Hertz) -> Hertz? {
  @rows.get(@rows.partition_point(row => row.span.low <= above))?.span.low
}
