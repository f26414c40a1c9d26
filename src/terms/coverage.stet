// Says how the slices cover the metered time, and how the charges are spread over it.

import ../amounts { billion }
import ../bill { Bill, Reading }
import ../pot { is_due }
import ../slices { TimeSlice }

// The slices are in order and don't overlap, and no metered moment is left out.
pub spec fn cover_once(slices: [TimeSlice], readings: [Reading]) -> Bool {
  (every j in 0..slices.size {
    every i in 0..j { slices[i].end <= slices[j].start }
  })
    and every reading in readings {
      every moment: Moment {
        if reading.start <= moment < reading.end {
          slices.any(slice => slice.start <= moment < slice.end)
        }
      }
    }
}

pub spec fn are_inside_readings(slices: [TimeSlice], readings: [Reading]) -> Bool {
  every slice in slices {
    readings.get(slice.reading) is some(reading)
      and reading.start <= slice.start < slice.end <= reading.end
  }
}

// This time is inside the reading, and `usage` is its part of the cost, to within a billionth.
pub spec fn is_part_of(reading: Reading, start: Moment, end: Moment, usage: Int) -> Bool {
  whole = reading.end.micros() - reading.start.micros()
  error = usage * whole - reading.cost * billion * (end.micros() - start.micros())
  reading.start <= start < end <= reading.end and -whole < error < whole
}

pub spec fn micros_of(slice: TimeSlice) -> Int { slice.end.micros() - slice.start.micros() }

pub spec fn peak_micros_of(slice: TimeSlice) -> Int {
  if slice.is_peak { micros_of(slice) } else { 0 }
}

// Each slice has the standing charge that's due to its length, and each one of the peak has the
// peak charge that's due to its length.
pub spec fn are_spread_evenly(slices: [TimeSlice], bill: Bill) -> Bool {
  metered_time = slices.sum(slice => micros_of(slice))
  peak_time = slices.sum(slice => peak_micros_of(slice))
  standing = bill.standing_charge * billion
  peak = bill.peak_charge * billion
  every slice in slices {
    is_due(slice.costs.standing.billionths, standing, micros_of(slice), metered_time)
      and is_due(slice.costs.peak.billionths, peak, peak_micros_of(slice), peak_time)
  }
}
