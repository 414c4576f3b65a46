import ./game { Mode }

fn entry(seed: u8, mode: Mode) -> Entry {
  Entry { seed: Int(seed), pace: :gaze, mode, guesses: [], has_looked: true, final_score: none }
}

test "a diary comes back from its three parts as it was, and no climb is among the games" (
  played: List<(u8, Mode)>,
  bests: Map<Pace, Int>,
  gone: List<(u8, Mode)>,
) {
  whole = Diary(played.map(it => entry(it.0, it.1)), bests, gone.map(it => entry(it.0, it.1)))
  (games, climbs, cleared) = split(whole)
  expect games.entries.all(it => it.mode == :game)
  expect join(
    json.decode<Games>(json.encode(games)),
    json.decode<Climbs>(json.encode(climbs)),
    json.decode<Cleared>(json.encode(cleared)),
  ) == whole
}

test "climbs and bests outlast the loss of the games" {
  (_, climbs, cleared) = split(
    Diary(
      [entry(1, :game), entry(2, :climb), entry(3, :climb)],
      Map.of([Pace.gaze], pace => (pace, 16)),
      [],
    )
  )
  joined = join(Games {}, climbs, cleared)
  expect joined.entries == [entry(2, :climb), entry(3, :climb)] and joined.bests.get(:gaze) == 16
}
