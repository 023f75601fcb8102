// The paths that stored values could end up at, in order so that they can be searched.
import ./path

// A value is known by its origin, which is the path that it's stored at.
pub data Place { at: Text, origin: Text }

// Each path has a dot after it, so those that are within a parent all start with the parent's.
pub type Places { sorted: List<Place> }
  claim every one in 0..@sorted.size {
    every other in one..@sorted.size { @sorted[one].at <= @sorted[other].at }
  }

pub spec fn Places.has(self, at: Str, origin: Str) -> Bool {
  opaque
  any place in @sorted { place.at == at + "." and place.origin == origin }
}

pub fn Places.new(take places: List<Place>) -> Places {
  claim every place in old places { result.has(place.at, place.origin) }

  var sorted = places
  for edit place in sorted { place.at.push('.') }
  sorted.sort_by(place => place.at[..])
  Places { sorted }
}

// The origins of the values that could end up at or below a path.
pub fn Places.origins_within(self, parent: Str) -> List<Text> {
  claim every at: Text {
    every origin: Text {
      if @has(at, origin) and path.within(at, parent) { result.has(origin) }
    }
  }

  prefix = parent + "."
  first = @sorted.partition_point(place => place.at < prefix)

  var found = List<Text>()
  for place in @sorted[first..] {
    if not place.at.starts_with(prefix) { break }
    found.push(place.origin)
  }

  found
}
