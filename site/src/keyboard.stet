// The game's keys. The digits answer a question, and Enter does the rest.
import widgets/shortcuts { Command, Keys, Listener }
import ./addresses
import ./game { Move, Phase }
import ./presses
import ./puzzle { Answer }
import ./session
import ./words

const digits: List<Keys> = ["1", "2", "3", "4", "5"]

var listener = Listener()

fn commands(choices: [Answer]) -> List<Command<Answer>> {
  List.filled_by(choices.size, i => Command {
    id: choices[i],
    label: words.label(choices[i]),
    keys: digits[i],
  })
}

table onward(phase: Phase) -> Move? {
  :ready  => :look
  :dyeing => :judge
  :judged => :next
  else    => none
}

pub fn press(event: KeyEvent) {
  if addresses.screen is not :game(_) { return }
  game = session.current else return

  // A held Enter would otherwise run through the verdict and start the next look.
  if event.repeat and event.key == "Enter" { return event.prevent_default() }

  // The next button has the focus and takes Enter itself, until a click leaves nothing focused.
  if event.key == "Enter" and event.target_is_self and onward(game.phase) is some(move) {
    event.prevent_default()
    presses.make(move, event.time_stamp)
  }

  if @listener.press(event, commands(game.puzzles[game.index].choices())) is some(answer) {
    if not event.repeat { presses.make(:guess(answer), event.time_stamp) }
  }
}
