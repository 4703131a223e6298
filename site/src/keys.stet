// The keys, by which a whole day can be played.
import unicode
import widgets/shortcuts { Command }
import ./game
import ./hand
import ./today

pub type Order = next | send | put_down | nudge(right: Int, down: Int) | skip_ahead | pause

pub const commands: List<Command<Order>> = [
  Command { id: Order.next, label: "Choose the next dog, or the umbrella", keys: "n" },
  Command { id: Order.send, label: "Send it to its tub, towel or gate", keys: "s" },
  Command { id: Order.nudge(-1, 0), label: "Carry it left", keys: "left" },
  Command { id: Order.nudge(1, 0), label: "Carry it right", keys: "right" },
  Command { id: Order.nudge(0, -1), label: "Carry it up", keys: "up" },
  Command { id: Order.nudge(0, 1), label: "Carry it down", keys: "down" },
  Command { id: Order.put_down, label: "Put it down", keys: "d" },
  Command { id: Order.skip_ahead, label: "Skip ahead", keys: "f" },
  Command { id: Order.pause, label: "Pause", keys: "p" },
]

var listener = shortcuts.Listener()

pub fn press(event: KeyEvent) {
  if game.phase is not :playing | :morning { return }
  order = @listener.press(in_latin(event), commands) else return
  match order {
    :next => hand.choose_next()
    :send => hand.send_on()
    :put_down => hand.put_down()
    :nudge(right, down) => hand.nudge(right, down)
    :skip_ahead => if not event.repeat { today.try_skip() }
    :pause => game.pause()
  }
}

// A key that types a letter of another alphabet acts as the key in its place on a US keyboard.
fn in_latin(event: KeyEvent) -> KeyEvent {
  if event.code.strip_prefix("Key") is some(letter)
      and event.key.chars.any(is_of_another_alphabet) {
    return KeyEvent { ..event, key: letter.lower_ascii() }
  }

  event
}

// In Hindi and Thai, some keys type a vowel that Unicode calls a mark.
fn is_of_another_alphabet(typed: Char) -> Bool {
  (unicode.is_letter(typed) or unicode.mark_category(typed) is not none)
    and unicode.script(typed) is not :latin | :common | :inherited
}
