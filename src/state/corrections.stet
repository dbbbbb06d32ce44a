// Makes and removes corrections. correcting.stet says what one does to a reading.
part of state

// `overlaps` has the lowest number of those that are in the way.
pub type Outcome = in_force(Int) | overlaps(Int)

// Repeating a correction is harmless, so it can be retried.
pub fn State.correct(edit self, correction: Correction) -> Outcome {
  // It keeps its number or gets the next one, and no other correction changes.
  claim if result is :in_force(given) {
    every number: Int {
      @corrections.row(number)
        == if number == given { correction } else { (old @corrections).row(number) }
    }
  }

  claim if result is :in_force(given) {
    if any number: Int { (old @corrections).row(number) == correction } {
      identical(self, old self)
    } else {
      given == @corrections_made == old @corrections_made + 1
    }
  }

  // It's refused only for an overlap, and that changes nothing.
  claim if result is :overlaps(named) {
    identical(self, old self)
      and @corrections.row(named) is some(other)
      and other.overlaps(correction)
      and every number: Int {
        if @corrections.row(number) is some(one) {
          one != correction and (number >= named or not one.overlaps(correction))
        }
      }
  }

  claim if (old self).is_valid() { @is_valid() }
  claim has_same_notes(self, old self)

  listed = @corrections.all().to_list()
  if listed.first_where(row => row.1 == correction) is some(same) { return :in_force(same.0) }
  if listed.first_where(row => row.1.clashes_with(correction)) is some(other) {
    return :overlaps(other.0)
  }

  @corrections_made += 1
  @corrections.insert(@corrections_made, correction)
  @unsettle(correction)
  proof other_hours_stay_valid(old self, self, @corrections_made, correction)
  :in_force(@corrections_made)
}

// Returns false if there's no such correction.
pub fn State.uncorrect(edit self, number: Int) -> Bool {
  claim result == ((old @corrections).row(number) is not none)
  claim every other: Int {
    @corrections.row(other) == if other == number { none } else { (old @corrections).row(other) }
  }

  claim if (old self).is_valid() { @is_valid() }
  claim has_same_notes(self, old self)

  correction = @corrections.get(number) else return false
  @corrections.remove(number)
  @unsettle(correction)
  proof other_hours_stay_valid(old self, self, number, correction)
  true
}

// Throws away the summaries that the correction can affect, and keeps the others.
fn State.unsettle(edit self, correction: Correction) {
  claim every hour: Int {
    @hours.row(hour)
      == if (old @hours).row(hour) is not none and is_within_reach(correction, hour) {
        stale
      } else {
        (old @hours).row(hour)
      }
  }

  end = correction.span.to.map(to => to + reach(correction.sensor))
  hours = @hours.all().from(hour_of(correction.span.from)).before(end).keys()
  for done, hour in hours {
    invariant every other: Int {
      @hours.row(other) == if hours[..done].has(other) { stale } else { (old @hours).row(other) }
    }

    @hours.put(hour, stale)
  }
}
