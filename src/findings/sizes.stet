// Which numbers of batches are tried for a cause.
part of findings

// Returns the numbers of batches that are worth trying: the sizes that the workshop makes, and the
// whole numbers on either side of the gap of each telltale, and of each ingredient that's out.
fn Evidence.sizes(self, cause: Cause, remainder: [Int]) -> List<Batches> {
  profile = @profile(cause.recipe())
  var sizes = profile.recipe.entries.map(entry => Int(entry.batches)) + [one_batch]
  if cause.is_correction() { sizes.push(profile.recorded_hundredths) }
  var gauges = @telltales(cause)
  for at in 0..@uses.size {
    if @is_out(at, remainder) { gauges.push(at) }
  }

  for at in gauges {
    milligrams = @change(cause, at)
    if milligrams == 0 { continue }
    whole = remainder[at] * 1000 / milligrams
    sizes.extend([whole * one_batch, (whole + 1) * one_batch])
  }

  sizes.sort()
  sizes.dedup()
  sizes.filter_map(size => Batches.of(size))
}
