// The diary is saved in three parts, since a tab may still be running an older page, whose saves
// drop what it doesn't know. If they shared a part with the games, such a save would turn climbs
// into games, lose the bests and bring cleared scores back. The games have to stay where those
// pages save them, so they have a spare copy too.
import json { Json }
import ./diary { Diary, Entry }
import ./game { Pace }

pub data Games { entries: List<Entry> = [] }

// `place` is the entry's position in the diary.
pub data Climb { place: Int, entry: Entry }
pub data Climbs { entries: List<Climb> = [], bests: Map<Pace, Int> = Map() }
pub data Cleared { entries: List<Entry> = [] }

pub Games is Json
pub Climb is Json
pub Climbs is Json
pub Cleared is Json

pub fn split(whole: Diary) -> (Games, Climbs, Cleared) {
  var games = Games {}, climbs = Climbs { bests: whole.bests }
  for place, entry in whole.entries {
    if entry.mode == :climb {
      climbs.entries.push(Climb { place, entry })
    } else {
      games.entries.push(entry)
    }
  }

  (games, climbs, Cleared { entries: whole.cleared })
}

// One part may have been saved or lost without the others, so a place can be past the end.
pub fn join(games: Games, climbs: Climbs, cleared: Cleared) -> Diary {
  var entries = games.entries
  for climb in climbs.entries {
    entries.insert(climb.place.clamp(0, entries.size), climb.entry)
  }

  Diary(entries, climbs.bests, cleared.entries)
}

// No page takes a guess back, so a game with fewer than its copy was forgotten and begun again.
fn is_copy_of(spare: Entry, entry: Entry) -> Bool {
  spare.id() == entry.id() and spare.guesses.size <= entry.guesses.size
}

fn are_alike(one: Entry, other: Entry) -> Bool {
  Entry { ..one, is_replay: other.is_replay } == other
}

spec fn is_same_game(one: Entry, other: Entry) -> Bool {
  one.seed == other.seed and one.pace == other.pace and one.mode == other.mode
}

spec fn copies(entry: Entry, spare: Games) -> [Entry] {
  spare.entries.filter(it => is_same_game(it, entry) and it.guesses.size <= entry.guesses.size)
}

spec fn finished_copies(entry: Entry, spare: Games) -> [Entry] {
  copies(entry, spare).filter(it => it.final_score is not none)
}

// `entry` is a game as any page at all may have left it.
fn mended(entry: Entry, spare: Games, cleared: Cleared) -> Entry {
  // A replay stays one, and no game gets a mark that it never had.
  spec was_replay = entry.is_replay or any it in copies(entry, spare) { it.is_replay }
  claim if was_replay { result.is_replay }
  claim if result.is_replay and not was_replay {
    any it in cleared.entries { it.is_replay and is_same_game(it, entry) }
  }

  // A game that was finished keeps its guesses and its score, and any other goes on as it's saved.
  spec finished = finished_copies(entry, spare)
  claim any it in (if finished.is_empty() { [entry] } else { finished }) {
    result == Entry { ..it, is_replay: result.is_replay }
  }

  is_replay = entry.is_replay
    or spare.entries.any(it => it.is_replay and is_copy_of(it, entry))
    or cleared.entries.any(it => it.is_replay and are_alike(it, entry))
  for kept in spare.entries {
    if is_copy_of(kept, entry) and kept.final_score is not none {
      return Entry { ..kept, is_replay }
    }
  }

  Entry { ..entry, is_replay }
}

// Undoes what an older page's save may have done to the games: dropped a replay's mark, or written
// over a finished game's last guess.
pub fn mend(games: Games, spare: Games, cleared: Cleared) -> (Games, Cleared) {
  claim result.0.entries == games.entries.map(entry => mended(entry, spare, cleared))

  // A game stays cleared, whether that came before the older page's save or after it.
  claim every entry in games.entries {
    finished = finished_copies(entry, spare)
    was_cleared = finished.size > 0 and every it in finished { cleared.entries.has(it) }
    if was_cleared or cleared.entries.has(entry) {
      result.1.entries.has(mended(entry, spare, cleared))
    }
  }

  // No game is cleared that never was.
  claim every entry in result.1.entries {
    any earlier in cleared.entries { is_same_game(earlier, entry) }
  }

  var entries = List<Entry>(), gone = copy cleared.entries
  for entry in games.entries {
    whole = mended(entry, spare, cleared)
    was_cleared = cleared.entries.any(it => are_alike(it, entry) or are_alike(it, whole))
    if was_cleared and not gone.has(whole) { gone.push(whole) }
    entries.push(whole)
  }

  (Games { entries }, Cleared { entries: gone })
}
