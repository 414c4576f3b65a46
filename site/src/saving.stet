// The diary is saved in two parts. A tab may still be running a page from before there were climbs,
// and if it found them among the games, its next save would turn them into games and drop the
// bests.
import json { Json }
import ./diary { Diary, Entry }
import ./game { Pace }

pub data Games { entries: List<Entry> = [] }

// `place` is the entry's position in the diary.
pub data Climb { place: Int, entry: Entry }
pub data Climbs { entries: List<Climb> = [], bests: Map<Pace, Int> = Map() }

pub Games is Json
pub Climb is Json
pub Climbs is Json

pub fn split(whole: Diary) -> (Games, Climbs) {
  var games = Games {}, climbs = Climbs { bests: whole.bests }
  for place, entry in whole.entries {
    if entry.mode == :climb {
      climbs.entries.push(Climb { place, entry })
    } else {
      games.entries.push(entry)
    }
  }

  (games, climbs)
}

// One part may have been saved or lost without the other, so a place can be past the end.
pub fn join(games: Games, climbs: Climbs) -> Diary {
  var entries = games.entries
  for climb in climbs.entries {
    entries.insert(climb.place.clamp(0, entries.size), climb.entry)
  }

  Diary(entries, climbs.bests)
}
