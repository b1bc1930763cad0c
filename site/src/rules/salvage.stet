// Reads what it can of the parts of a save, any of which may be missing or damaged.
import json { Json, RawJson }

pub fn readable<T: Json>(part: RawJson?) -> T? { json.try_decode<T>((try part).text()) }

fn items(list: RawJson?) -> List<RawJson> { readable<List<RawJson>>(list) else [] }

pub fn all_readable<T: Json + Owned>(list: RawJson?) -> List<T> {
  items(list).filter_map(item => readable<T>(item))
}

// The items before the first that can't be read.
pub fn readable_start<T: Json + Owned>(list: RawJson?) -> List<T> {
  var start = List<T>()
  for item in items(list) { start.push(readable<T>(item) else break) }

  start
}
