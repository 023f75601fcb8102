// The paths that stored values could end up at, in order so that they can be searched.
import ./path

// One path that a value could end up at. The value is known by its origin, where it's stored.
pub type Place { sort_key: Text, origin: Text }

pub fn Place.new(at: Str, origin: Str) -> Place {
  claim result.is_for(at, origin)

  Place { sort_key: path.sort_key(at), origin }
}

pub spec fn Place.is_for(self, at: Str, origin: Str) -> Bool {
  @sort_key == at + "." and @origin == origin
}

pub type Places { sorted: List<Place> }
  claim every one in 0..@sorted.size {
    every other in one..@sorted.size { @sorted[one].sort_key <= @sorted[other].sort_key }
  }

pub spec fn Places.has(self, at: Str, origin: Str) -> Bool {
  opaque
  any place in @sorted { place.is_for(at, origin) }
}

pub fn Places.new(take places: List<Place>) -> Places {
  claim every place in old places {
    every at: Text {
      every origin: Text {
        if place.is_for(at, origin) { result.has(at, origin) }
      }
    }
  }

  Places { sorted: places.sorted_by(place => place.sort_key[..]) }
}

// The origins of the values that could end up at or below a path.
pub fn Places.origins_within(self, parent: Str) -> List<Text> {
  claim every at: Text {
    every origin: Text {
      if @has(at, origin) and path.within(at, parent) { result.has(origin) }
    }
  }

  start = path.sort_key(parent)
  first = @sorted.partition_point(place => place.sort_key < start)

  var found = List<Text>()
  for place in @sorted[first..] {
    if not place.sort_key.starts_with(start) { break }
    found.push(place.origin)
  }

  found
}
