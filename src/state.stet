// The saved data, and the one path by which a reading changes it.
import server/saved_state
import server/store
import ./meter { Minute, Reading }

data Hour { minutes: [Minute; 60] = [Minute {}; 60] }

pub type State {
  pub readonly latest: Reading? = none,
  hours: store.Table<Int, Hour> = store.Table(),  // by the hour's number since 1970
}

pub State is store.Tables

pub State is saved_state.Stored {
  fn rules(before: State, after: State, edit tx: saved_state.Tx) {
    is_in_order = (after.latest?.at else 0) >= (before.latest?.at else 0)
    tx.guard_rule("the latest reading never goes back in time", is_in_order)
  }
}

pub const database = saved_state.Database<State>.new()

pub fn State.new() -> State { State {} }

// Returns how many of the readings were new. The rest are repeats or came too late, and are
// ignored, since their time has already been counted.
pub fn State.add_readings(edit self, readings: [Reading]) -> Size {
  var added: Size = 0
  for reading in readings.sorted_by(each => each.at) {
    if @latest is some(previous) {
      if reading.at <= previous.at { continue }
      for slice in meter.slices_between(previous, reading) { @add_slice(slice) }
    }

    @latest = reading
    added += 1
  }

  added
}

fn State.add_slice(edit self, slice: meter.Slice) {
  (number, index) = place_of(slice.start)
  var hour = @hours.get(number) else Hour {}
  hour.minutes[index] = hour.minutes[index].plus(slice.measured)
  @hours.put(number, hour)
}

// Returns each minute from `start` until `end`, whether or not it was measured.
pub fn State.minutes_between(self, start: Int, end: Int) -> List<Minute> {
  var minutes = List<Minute>()
  for at in start..end by 60 {
    (number, index) = place_of(at)
    minutes.push(@hours.read(number, hour => hour.minutes[index]) else Minute {})
  }

  minutes
}

// Returns the number of a time's hour, and the index of its minute in that hour.
fn place_of(at: Int) -> (Int, Int) { (at.floor_div(3600), at.floor_mod(3600) / 60) }
