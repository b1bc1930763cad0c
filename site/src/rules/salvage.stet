// Reads what it can of a save, any part of which may be missing or damaged.
import json { Json, RawJson }
import ./ending { Ending }
import ./game { Move }
import ./nights { Night }
import ./save { Saved }
import ./spring { Attempt, Prize, Spring }

data UnreadSave is Json { moves: RawJson?, endings: RawJson?, spring: RawJson? }

// Keeps every ending and lantern that can be read, and the moves before the first that can't, since
// the later ones were chosen in a game that had it. Returns none if the text isn't a save at all.
pub fn read_save(text: Str) -> Saved? {
  unread = try json.try_decode<UnreadSave>(text)
  Saved(
    moves: readable_start<Move>(unread.moves),
    endings: all_readable<Ending>(unread.endings),
    spring: read_spring(unread.spring),
  )
}

// Whether the text has anything that `read_save` leaves out.
pub fn is_damaged(text: Str) -> Bool {
  _ = json.decode_strict<Saved>(text) catch _ { return true }
  false
}

data UnreadSpring is Json { attempt: RawJson?, lanterns: RawJson? }

data UnreadAttempt is Json {
  night: RawJson?,
  moves: RawJson?,
  has_asked: RawJson?,
  is_set_aside: RawJson?,
}

fn read_spring(raw: RawJson?) -> Spring? {
  unread = try readable<UnreadSpring>(raw)
  Spring(attempt: read_attempt(unread.attempt), lanterns: all_readable<Prize>(unread.lanterns))
}

fn read_attempt(raw: RawJson?) -> Attempt? {
  unread = try readable<UnreadAttempt>(raw)
  Attempt {
    night: try readable<Night>(unread.night),
    moves: readable_start<Move>(unread.moves),
    // Damage mustn't earn a gold lantern.
    has_asked_grandmother: readable<Bool>(unread.has_asked) != false,
    is_set_aside: readable<Bool>(unread.is_set_aside) == true,
  }
}

fn readable<T: Json>(part: RawJson?) -> T? { json.try_decode<T>((try part).text()) }

fn items(list: RawJson?) -> List<RawJson> { readable<List<RawJson>>(list) else [] }

fn all_readable<T: Json + Owned>(list: RawJson?) -> List<T> {
  items(list).filter_map(item => readable<T>(item))
}

// The items before the first that can't be read.
fn readable_start<T: Json + Owned>(list: RawJson?) -> List<T> {
  var start = List<T>()
  for item in items(list) { start.push(readable<T>(item) else break) }

  start
}
