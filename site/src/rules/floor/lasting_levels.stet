// The levels that the line held steadily for five minutes.
part of floor

// A new level has to last this long to count as a new floor.
pub const least_stay = 5 * minute

fn Search.lasting_levels(self) -> List<Level> {
  @join_blocks(@blocks.filter(block => block.spread <= @steady_spread)).filter(level => {
    level.span.length() - @time_unseen(during(@recording.beyond, level.span)) >= least_stay
  })
}

// Joins the blocks that are alike, though never across a dip.
fn Search.join_blocks(self, blocks: [Level]) -> List<Level> {
  dips = join_alike(blocks).flat_map(it => @dips_under(it.low, during(@recording.beyond, it.span)))
  var joined = List<Level>(), rest = blocks
  for dip in dips {
    joined.append(join_alike(rest[..rest.partition_point(it => it.span.to <= dip.span.from)]))
    rest = rest[rest.partition_point(it => it.span.from < dip.span.to)..]
  }

  joined + join_alike(rest)
}
