import random
import ./samples { climb_id, game_id, pick_answer }
import ./words

type Tab = Int where 0 <= it < 3

// `proceed` presses whatever the tab offers, so that a run gets well into a game. A tab that
// doesn't `hear` is one that the browser hasn't yet told of another's save.
type Action = proceed(choice: u8) | attempt(Move) | reload | hear

fn offered(game: Game, choice: u8) -> Move {
  choices = game.puzzles[game.index].choices()
  match game.phase {
    :ready => :look
    :looking | :covered => :guess(choices[Int(choice) % choices.size])
    :dyeing => :judge
    :judged | :over => :next
  }
}

test "however three tabs take turns, each question gets one look and one guess" (
  turns: List<(Tab, List<Action>)>,
) {
  set_time_limit(120s)
  var diary = Diary {}
  fresh = diary.resume(game_id(5, :glance))
  var tabs = List.filled(3, fresh), looks = List<Int>(), guesses = List<Answer>()
  for (tab, actions) in turns {
    for action in actions {
      before = tabs[tab]
      move: Move? = match action {
        :proceed(choice) => offered(before, choice)
        :attempt(attempted) => attempted
        :reload | :hear => none
      }

      if action == :reload { tabs[tab] = fresh }
      if move is some(made) {
        tabs[tab] = diary.play(before, made)
      } else {
        diary.catch_up(edit tabs[tab])
      }

      after = tabs[tab]
      if (after.index, after.phase) == (before.index, before.phase) { continue }
      if after.phase == :looking {
        expect not looks.has(after.index)
        looks.push(after.index)
      }

      if after.phase == :dyeing {
        some(:guess(given)) = move else panic("dye without a guess")
        expect after.index == guesses.size
        guesses.push(given)
      }

      var reloaded = copy fresh
      diary.catch_up(edit reloaded)
      expect after.guesses == guesses and reloaded.guesses == guesses
      expect (reloaded.phase == :covered) == looks.has(guesses.size)
    }
  }
}

test "a guess from a tab that's behind isn't given to a later question" {
  var diary = Diary {}
  var ahead = diary.play(diary.resume(game_id(5, :glance)), :look)
  behind = diary.resume(game_id(5, :glance))
  for _ in 0..16 { ahead = diary.play(ahead, offered(ahead, 0)) }

  expect ahead.index == 4 and ahead.phase == :looking
  caught_up = diary.play(behind, :guess(:ribbons(2)))
  expect caught_up.guesses == ahead.guesses and caught_up.phase == :covered
  expect diary.resume(game_id(5, :glance)).guesses == ahead.guesses
}

// The first three games are one seed at each pace, and the fourth is another seed.
type Place = Int where 0 <= it < 4
type Presses = Int where 0 <= it <= 50
type Sitting = press(Place, is_second_tab: Bool, Presses) | reload(Place) | forget(Place)
type Sittings = List<Sitting> where it.size <= 16

fn is_marked(game: Game) -> Bool { words.challenge(game).lines()[0].ends_with(" (replay)") }

fn reopened(diary: Diary, unplayed: Game) -> Game {
  var game = copy unplayed
  diary.catch_up(edit game)
  game
}

// Each game is open in two tabs, and neither hears of a save until it makes a move.
test "a game is marked just if it took a guess about a knot that another pace had shown" (
  sittings: Sittings,
) {
  set_time_limit(5m)
  var diary = Diary {}
  unplayed = List.filled_by(4, place => diary.resume(game_id(5 + place / 3, Pace.all[place % 3])))
  var tabs = unplayed.map(game => [game, game])
  var knots_shown = List.filled(4, Set<Int>()), is_replay = List.filled(4, false)
  for sitting in sittings {
    match sitting {
      :press(place, is_second_tab, presses) => for _ in 0..presses {
        edit game = tabs[place][if is_second_tab { 1 } else { 0 }]
        (move, knot, was) = (offered(game, 0), game.index / 2, copy diary)
        game = diary.play(game, move)
        if diary == was { continue }
        if move == :look { knots_shown[place].add(knot) }
        for other in 0..4 {
          is_other_pace = other != place and other / 3 == place / 3
          if move is :guess(_) and is_other_pace and knots_shown[other].has(knot) {
            is_replay[place] = true
          }
        }

        expect is_marked(game) == is_replay[place]
      }
      :reload(place) => tabs[place][0] = reopened(diary, unplayed[place])
      :forget(place) => {
        diary = Diary { entries: diary.entries.filter(entry => entry.id() != unplayed[place].id) }
        tabs[place] = [unplayed[place], unplayed[place]]
        knots_shown[place] = Set()
        is_replay[place] = false
      }
    }

    for place in 0..4 {
      expect is_marked(reopened(diary, unplayed[place])) == is_replay[place]
    }
  }
}

fn begun(seed: Seed, guesses: [Answer]) -> Entry {
  Entry { seed, pace: :gaze, guesses, has_looked: true, final_score: none }
}

test "the hundred and first game pushes out the one that was played longest ago" {
  var diary = Diary { entries: List.filled_by(100, seed => begun(seed, [])) }
  _ = diary.play(diary.resume(game_id(99, :gaze)), :guess(:ribbons(1)))
  expect diary.entries.map(entry => Int(entry.seed)) == [99] + List.filled_by(99, seed => seed)
  _ = diary.play(diary.resume(game_id(100, :gaze)), :look)
  expect diary.entries.map(entry => Int(entry.seed)) == [100, 99] + List.filled_by(98, seed => seed)
}

// Study has shown the first knot, and is the next game to be forgotten.
fn nearly_forgotten() -> Diary {
  others = List.filled_by(99, seed => begun(100 + seed, []))
  Diary { entries: others + [Entry { ..begun(5, []), pace: :study }] }
}

test "a game that the look pushes out of the diary makes no replay" {
  var diary = nearly_forgotten()
  game = diary.play(diary.resume(game_id(5, :gaze)), :look)
  expect not diary.play(game, offered(game, 0)).is_replay
}

test "a game that the guess itself pushes out of the diary still makes a replay" {
  var earlier = Diary {}, diary = nearly_forgotten()
  game = earlier.play(earlier.resume(game_id(5, :gaze)), :look)
  _ = diary.play(game, offered(game, 0))
  expect diary.entries.all(entry => entry.pace == :gaze)
    and diary.resume(game_id(5, :gaze)).is_replay
}

test "a replay that's been forgotten is saved as one again by a tab that still has it" {
  var earlier = Diary { entries: [begun(5, [])] }, diary = Diary {}
  var game = earlier.resume(game_id(5, :glance))
  for _ in 0..4 { game = earlier.play(game, offered(game, 0)) }

  _ = diary.play(game, :look)
  expect diary.resume(game_id(5, :glance)).is_replay
}

test "a tab that missed a game's mark doesn't save over it" {
  var earlier = Diary {}
  var game = earlier.resume(game_id(5, :gaze))
  for _ in 0..4 { game = earlier.play(game, offered(game, 0)) }

  var diary = Diary { entries: [Entry { ..earlier.entries[0], is_replay: true }] }
  expect diary.play(game, :look).is_replay and diary.resume(game_id(5, :gaze)).is_replay
}

test "saved guesses that don't fit their questions are wrong, and spare ones are ignored" {
  misfit = Diary { entries: [begun(20270301, [:join, :split])] }.resume(game_id(20270301, :gaze))
  expect misfit.marks() == [false, true] and misfit.index == 2
  surplus = Diary { entries: [begun(20270301, List.filled(20, Answer.split))] }.resume(
    game_id(20270301, :gaze)
  )
  expect surplus.phase == :over and surplus.score() == 4
}

// Looks, guesses and moves on, for each R or W.
fn climb(edit diary: Diary, seed: Seed, pace: Pace, guesses: Str) -> ignorable Game {
  var game = diary.resume(climb_id(seed, pace))
  for letter in guesses.bytes {
    guess = pick_answer(game.puzzles[game.index], letter == 'R')
    for move in [Move.look, Move.guess(guess), Move.judge, Move.next] {
      game = diary.play(game, move)
    }
  }

  game
}

test "a pace's best is its highest finished climb, even if that scored nothing" {
  set_time_limit(120s)
  var diary = Diary {}
  for (seed, guesses, best) in [
    (1, "RRRRWW", none),
    (2, "WWW", some(0)),
    (3, "RWRWW", some(2)),
    (4, "RWWW", some(2)),
    (1, "W", some(4)),
  ] {
    climb(edit diary, seed, :gaze, guesses)
    expect diary.bests.get(:gaze) == best and diary.bests.get(:glance) is none
  }

  expect diary.scores(:gaze).is_empty()
}

test "a climb that its last guess makes a replay sets no best" {
  set_time_limit(120s)
  var diary = Diary {}
  expect not climb(edit diary, 1, :gaze, "RWRW").is_replay
  climb(edit diary, 1, :study, "RRRRR")
  game = climb(edit diary, 1, :gaze, "W")
  expect game.phase == :over and game.is_replay and diary.bests.is_empty()
}

test "a game and a climb with the same number keep apart, and make no replay of each other" {
  set_time_limit(120s)
  var diary = Diary { entries: [begun(5, [:ribbons(1)])] }
  pace = each(Pace.gaze, Pace.study)
  expect diary.resume(climb_id(5, pace)).guesses.is_empty()
  expect not climb(edit diary, 5, pace, "RRRRR").is_replay
  var game = diary.resume(game_id(5, :gaze))
  expect game.guesses == [Answer.ribbons(1)]
  for _ in 0..8 { game = diary.play(game, offered(game, 0)) }

  expect game.index == 3 and not game.is_replay
}

// The lives that the ticket's words give, worked out a shape at a time.
fn model_lives(marks: [Bool]) -> Int {
  var lives = 3
  for shape in marks.chunks(6) {
    lives -= shape.count(is_right => not is_right)
    if shape.count(is_right => is_right) == 6 and lives < 3 { lives += 1 }
  }

  lives
}

// No tab hears of a save until it makes a move or is reloaded.
test "however three tabs share a climb, its lives, its end and the best follow from its guesses" {
  set_time_limit(5m)
  var diary = Diary {}
  fresh = diary.resume(climb_id(5, :glance))
  for run in 0..30 {
    diary = Diary {}
    var rng = random.new(run), tabs = List.filled(3, fresh), marks = List<Bool>(), tab = 0
    while tabs.any(game => game.phase != :over) {
      if rng.chance(0.2) { tab = rng.below(3) }
      if rng.chance(0.1) { tabs[tab] = reopened(diary, fresh) }
      (before, was) = (copy tabs[tab], copy diary)
      is_right = rng.below(100) >= run
      move = if before.has_looked() {
        Move.guess(pick_answer(before.puzzles[before.index], is_right))
      } else {
        offered(before, 0)
      }

      had_ended = marks.size == 42 or model_lives(marks) == 0
      tabs[tab] = diary.play(before, move)
      if had_ended { expect diary == was }
      if diary != was and move is :guess(_) { marks.push(is_right) }

      after = tabs[tab]
      judged = if after.phase == :dyeing { marks[..marks.size - 1] } else { marks }
      expect after.marks() == judged and after.lives_left() == model_lives(judged)
      has_ended = marks.size == 42 or model_lives(marks) == 0
      expect diary.bests.get(:glance)
        == (if has_ended { some(marks.count(it => it)) } else { none })
    }

    expect diary.bests.has(:glance)
  }
}

fn finish(edit diary: Diary, seed: Seed, pace: Pace) -> ignorable Game {
  var game = diary.resume(game_id(seed, pace))
  while game.phase != :over { game = diary.play(game, offered(game, 0)) }

  game
}

fn points(diary: Diary, pace: Pace) -> List<Int> { diary.scores(pace).map(score => score.points) }

test "a cleared game that's been forgotten counts as new, even if it's played just as before" {
  var diary = Diary {}
  score = finish(edit diary, 5, :gaze).score()
  _ = diary.play(diary.resume(game_id(6, :gaze)), :look)
  diary.clear()
  diary = Diary { ..diary, entries: [] }
  _ = diary.play(diary.resume(game_id(6, :gaze)), :look)
  expect diary.unfinished()?.seed == 6
  finish(edit diary, 5, :gaze)
  expect points(diary, :gaze) == [score]
}

type Visit = press(Place, is_second_tab: Bool, Presses) | clear | forget(Place)
type Visits = List<Visit> where it.size <= 16

// The model keeps the list and the offer by themselves, and just throws them away. `uncleared` gets
// the same moves and is never cleared. No tab hears of a save until it makes a move.
test "the first screen has just what's been played since it was cleared, and play is unaffected" (
  visits: Visits,
) {
  set_time_limit(5m)
  var diary = Diary {}, uncleared = Diary {}
  unplayed = List.filled_by(4, place => diary.resume(game_id(5 + place / 3, Pace.all[place % 3])))
  var tabs = unplayed.map(game => [game, game]), listed = List<(Int, Int)>()
  var offer: Int? = none
  for visit in visits {
    match visit {
      :press(place, is_second_tab, presses) => for _ in 0..presses {
        edit game = tabs[place][if is_second_tab { 1 } else { 0 }]
        (move, was) = (offered(game, 0), copy uncleared)
        expected = uncleared.play(game, move)
        game = diary.play(game, move)
        expect game == expected
        if uncleared == was { continue }
        offer = if game.has_finished() { none } else { place }
        if game.final_score() is some(score) { listed.insert(0, (place, score)) }
      }
      :clear => {
        diary.clear()
        listed.clear()
        offer = none
      }
      // Only an older game is ever pushed out, so the latest stays.
      :forget(place) => if diary.find(unplayed[place].id) is some(at) and at > 0 {
        diary.entries.remove(at)
        uncleared.entries.remove(at)
        listed.retain(((other, _)) => other != place)
      }
    }

    expect diary.entries == uncleared.entries
    expect diary.unfinished().map(entry => entry.id()) == offer.map(place => unplayed[place].id)
    for pace in Pace.all {
      expect points(diary, pace)
        == listed.filter(((place, _)) => unplayed[place].id.pace == pace).map(it => it.1)
    }
  }
}
