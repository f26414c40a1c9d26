part of holding

// At every moment, the capacity is either held or free.
proof fn fill_the_reading(stretches: [Stretch], capacity: Int) {
  claim stretches.sum(each => each.micros * each.held)
      + stretches.sum(each => each.micros * (capacity - each.held))
    == stretches.sum(each => each.micros) * capacity
}
