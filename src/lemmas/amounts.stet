part of amounts

// Other claims say "for every charge" by way of `of`, so it mustn't leave one out or mix them up.
pub proof fn of_reads_each_charge(whole: Costs, precise: PreciseCosts) {
  claim whole.of(:usage) == whole.usage and precise.of(:usage) == precise.usage
  claim whole.of(:standing) == whole.standing and precise.of(:standing) == precise.standing
  claim whole.of(:peak) == whole.peak and precise.of(:peak) == precise.peak
}
