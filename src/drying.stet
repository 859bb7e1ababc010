// Looks up how long one type of coat takes to dry.
import ./units { Minutes }

pub type Humidity = Int where 0 <= it <= 100

// One entry of the foreman's table for a type of coat.
pub data Entry { humidity: Humidity, minutes: Minutes }

spec fn is_nearest_above(entries: [Entry], humidity: Int, entry: Entry) -> Bool {
  entry.humidity >= humidity
    and every other in entries { not (humidity <= other.humidity < entry.humidity) }
}

spec fn is_nearest_below(entries: [Entry], humidity: Int, entry: Entry) -> Bool {
  entry.humidity <= humidity
    and every other in entries { not (entry.humidity < other.humidity <= humidity) }
}

spec fn is_nearest(entries: [Entry], humidity: Int, entry: Entry) -> Bool {
  is_nearest_above(entries, humidity, entry) or is_nearest_below(entries, humidity, entry)
}

// Whether the table reaches this humidity, and `minutes` is the longest time of its nearest
// entries.
pub spec fn is_drying_time(entries: [Entry], humidity: Int, minutes: Int) -> Bool {
  (any entry in entries { entry.humidity >= humidity })
    and (any entry in entries {
      is_nearest(entries, humidity, entry) and entry.minutes == minutes
    })
    and every entry in entries {
      if is_nearest(entries, humidity, entry) { minutes >= entry.minutes }
    }
}

// Returns the longer time of the entries on either side of the humidity, which may come in any
// order. Drying time climbs too steeply in damp air to guess at, so there's no answer above the
// last entry.
pub fn drying_time(entries: [Entry], humidity: Humidity) -> Minutes? {
  claim (result is none) == every entry in entries { entry.humidity < humidity }
  claim if result is some(minutes) { is_drying_time(entries, humidity, minutes) }

  // The harm: a coat gets less time than the table gives for its very humidity.
  claim every entry in entries {
    if entry.humidity == humidity { result is some(minutes) and minutes >= entry.minutes }
  }

  above = try entries.filter(entry => entry.humidity >= humidity).min_by(entry => entry.humidity)
  below = entries.filter(entry => entry.humidity <= humidity).max_by(entry => entry.humidity)
  nearest = entries.filter(entry => {
    entry.humidity == above.humidity or entry.humidity == below?.humidity
  })

  nearest.max_by(entry => entry.minutes)?.minutes
}
