// The diary is saved in three parts, since a tab may still be running an older page, whose saves
// drop what it doesn't know. If they shared a part with the games, such a save would turn climbs
// into games, lose the bests and bring cleared scores back. The games have to stay where those
// pages save them, so they have a spare copy too.
import json { Json }
import ./diary { Diary, Entry }
import ./game { Pace }

pub data Games { entries: List<Entry> = [] }

// `place` is the entry's position in the diary.
pub data Climb { place: Int, entry: Entry }
pub data Climbs { entries: List<Climb> = [], bests: Map<Pace, Int> = Map() }
pub data Cleared { entries: List<Entry> = [] }

pub Games is Json
pub Climb is Json
pub Climbs is Json
pub Cleared is Json

pub fn split(whole: Diary) -> (Games, Climbs, Cleared) {
  var games = Games {}, climbs = Climbs { bests: whole.bests }
  for place, entry in whole.entries {
    if entry.mode == :climb {
      climbs.entries.push(Climb { place, entry })
    } else {
      games.entries.push(entry)
    }
  }

  (games, climbs, Cleared { entries: whole.cleared })
}

// One part may have been saved or lost without the others, so a place can be past the end.
pub fn join(games: Games, climbs: Climbs, cleared: Cleared) -> Diary {
  var entries = games.entries
  for climb in climbs.entries {
    entries.insert(climb.place.clamp(0, entries.size), climb.entry)
  }

  Diary(entries, climbs.bests, cleared.entries)
}

// No page takes a guess back, so a game with fewer than its copy was forgotten and begun again.
fn is_copy_of(spare: Entry, entry: Entry) -> Bool {
  (spare.seed, spare.pace, spare.mode) == (entry.seed, entry.pace, entry.mode)
    and spare.guesses.size <= entry.guesses.size
}

fn are_alike(one: Entry, other: Entry) -> Bool { Entry { ..one, is_replay: other.is_replay } == other }

fn mended(entry: Entry, spare: Games, cleared: Cleared) -> Entry {
  finished = spare.entries.first_where(it => is_copy_of(it, entry) and it.final_score is not none)
  is_replay = entry.is_replay
    or spare.entries.any(it => it.is_replay and is_copy_of(it, entry))
    or cleared.entries.any(it => it.is_replay and are_alike(it, entry))
  Entry { ..(finished else entry), is_replay }
}

// Undoes what an older page's save may have done to the games: dropped a replay's mark, or written
// over a finished game's last guess. A game that was cleared, before that or after, stays cleared.
pub fn mend(games: Games, spare: Games, cleared: Cleared) -> (Games, Cleared) {
  var entries = List<Entry>(), gone = copy cleared.entries
  for entry in games.entries {
    whole = mended(entry, spare, cleared)
    was_cleared = cleared.entries.any(it => are_alike(it, entry) or are_alike(it, whole))
    if was_cleared and not gone.has(whole) { gone.push(whole) }
    entries.push(whole)
  }

  (Games { entries }, Cleared { entries: gone })
}
