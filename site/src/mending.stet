// A tab that runs an earlier page may save over the games, and drop a replay's mark or a finished
// game's last guess. This puts those back, from a spare copy that no such page writes.
import ./diary { Entry }
import ./saving { Cleared, Games }

pub data Mended { games: Games, cleared: Cleared }

// A game counts as cleared only if its whole entry is in `cleared`, so its mended form goes in too.
pub fn mend(games: Games, spare: Games, cleared: Cleared) -> Mended {
  claim result.games.entries == games.entries.map(entry => mend_entry(entry, spare, cleared))

  // A game stays cleared, whether that came before the earlier page's save or after it.
  claim every entry in games.entries {
    finished = finished_copies(entry, spare)
    was_cleared = finished.size > 0 and every it in finished { cleared.entries.has(it) }
    if was_cleared or cleared.entries.has(entry) {
      result.cleared.entries.has(mend_entry(entry, spare, cleared))
    }
  }

  // No game is cleared that never was.
  claim every entry in result.cleared.entries {
    any earlier in cleared.entries { is_same_game(earlier, entry) }
  }

  var entries = List<Entry>(), gone = copy cleared.entries
  for entry in games.entries {
    mended = mend_entry(entry, spare, cleared)
    was_cleared = cleared.entries.any(
      it => are_equal_but_for_mark(it, entry) or are_equal_but_for_mark(it, mended)
    )
    if was_cleared and not gone.has(mended) { gone.push(mended) }
    entries.push(mended)
  }

  Mended { games: Games { entries }, cleared: Cleared { entries: gone } }
}

// `entry` is a game as any page at all may have left it.
fn mend_entry(entry: Entry, spare: Games, cleared: Cleared) -> Entry {
  // A replay stays one, and no game gets a mark that it never had.
  spec was_replay = entry.is_replay or any it in copies(entry, spare) { it.is_replay }
  claim if was_replay { result.is_replay }
  claim if result.is_replay and not was_replay {
    any it in cleared.entries { it.is_replay and is_same_game(it, entry) }
  }

  // A game that was finished keeps its guesses and its score, and any other goes on as it's saved.
  spec finished = finished_copies(entry, spare)
  claim any it in (if finished.is_empty() { [entry] } else { finished }) {
    result == Entry { ..it, is_replay: result.is_replay }
  }

  is_replay = entry.is_replay
    or spare.entries.any(it => it.is_replay and is_copy_of(it, entry))
    or cleared.entries.any(it => it.is_replay and are_equal_but_for_mark(it, entry))
  for kept in spare.entries {
    if is_copy_of(kept, entry) and kept.final_score is not none {
      return Entry { ..kept, is_replay }
    }
  }

  Entry { ..entry, is_replay }
}

// No page takes a guess back, so a game with fewer than its copy was forgotten and begun again.
fn is_copy_of(spare: Entry, entry: Entry) -> Bool {
  spare.id() == entry.id() and spare.guesses.size <= entry.guesses.size
}

fn are_equal_but_for_mark(one: Entry, other: Entry) -> Bool {
  Entry { ..one, is_replay: other.is_replay } == other
}

// ---- For the claims, and kept apart from the code above so that one slip can't change both

spec fn is_same_game(one: Entry, other: Entry) -> Bool {
  one.seed == other.seed and one.pace == other.pace and one.mode == other.mode
}

spec fn copies(entry: Entry, spare: Games) -> [Entry] {
  spare.entries.filter(it => is_same_game(it, entry) and it.guesses.size <= entry.guesses.size)
}

spec fn finished_copies(entry: Entry, spare: Games) -> [Entry] {
  copies(entry, spare).filter(it => it.final_score is not none)
}
