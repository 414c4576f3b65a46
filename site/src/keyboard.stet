// The keys that answer a question. Enter does the rest, since the next button always has the focus.
import widgets/shortcuts { Command, Keys, Listener }
import ./addresses
import ./puzzle { Answer }
import ./session
import ./words

const digits: List<Keys> = ["1", "2", "3", "4", "5"]

var listener = Listener()

fn commands(choices: [Answer]) -> List<Command<Answer>> {
  List.filled_by(choices.size, i => Command {
    id: choices[i],
    label: words.label(choices[i]),
    keys: digits[i],
  })
}

pub fn press(event: KeyEvent) {
  if addresses.screen is not :game(_, _) { return }
  game = session.current else return

  // A held Enter would otherwise run through the verdict and start the next look.
  if event.repeat and event.key == "Enter" { event.prevent_default() }
  if @listener.press(event, commands(game.puzzles[game.index].choices())) is some(answer) {
    session.play(:guess(answer))
  }
}
