// Lemmas for block.stet.
part of block

// If the upper part's channels are numbered on from the lower part's, none changes frequency.
proof fn numbering_keeps_frequencies(whole: Block, lower: Block, upper: Block) {
  spec count = lower.span.channel_count()

  require lower.span.high == upper.span.low and lower.span.raster == upper.span.raster
  require whole.span == lower.span.join(upper.span)
  require every at: Int {
    whole.labeled.get(at)
      == if at < count { lower.labeled.get(at) } else { upper.labeled.get(at - count) }
  }

  claim has_channels_of(whole, lower, upper)

  prove every hertz: Int {
    whole.labeled_at(hertz) == (lower.labeled_at(hertz) else upper.labeled_at(hertz))
  } by {
    shifted_division(hertz - upper.span.low, count, lower.span.raster)
  }
}

proof fn shifted_division(n: Int, count: Int, divisor: Int) {
  require divisor > 0 and count >= 0
  claim if n >= 0 {
    (n + count * divisor) / divisor == n / divisor + count
      and (n + count * divisor) % divisor == n % divisor
  }
}
