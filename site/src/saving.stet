// The diary is saved in three parts, since a tab may still be running an earlier page, whose
// saves drop what it doesn't know. If everything were saved with the games, such a save would turn
// climbs into games, lose the bests and bring cleared scores back. The games themselves have to
// stay where those pages save them, so mending.stet looks after them.
import json { Json }
import ./diary { Diary, Entry }
import ./game { Pace }

pub data Games { entries: List<Entry> = [] }

// `place` is the entry's position in the diary.
pub data Climb { place: Int, entry: Entry }
pub data Climbs { entries: List<Climb> = [], bests: Map<Pace, Int> = Map() }
pub data Cleared { entries: List<Entry> = [] }

pub Games is Json
pub Climb is Json
pub Climbs is Json
pub Cleared is Json

pub data Parts { games: Games, climbs: Climbs, cleared: Cleared }

pub fn split(whole: Diary) -> Parts {
  var games = Games {}, climbs = Climbs { bests: whole.bests }
  for place, entry in whole.entries {
    if entry.mode == :climb {
      climbs.entries.push(Climb { place, entry })
    } else {
      games.entries.push(entry)
    }
  }

  Parts { games, climbs, cleared: Cleared { entries: whole.cleared } }
}

// One part may have been saved or lost without the others, so a place can be past the end.
pub fn join(games: Games, climbs: Climbs, cleared: Cleared) -> Diary {
  var entries = games.entries
  for climb in climbs.entries {
    entries.insert(climb.place.clamp(0, entries.size), climb.entry)
  }

  Diary(entries, climbs.bests, cleared.entries)
}
