// The keyboard's shortcuts.
import widgets/shortcuts { Command }
import ./game
import ./moves { Card }
import ./picking
import ./turn

pub type Request = choose(Card) | put_back | undo | redo | hint

pub const all: List<Command<Request>> = [
  Command { id: :choose(:whisper), label: "Whisper", keys: "w" },
  Command { id: :choose(:glance), label: "Glance", keys: "g" },
  Command { id: :choose(:remark), label: "Remark", keys: "r" },
  Command { id: :choose(:toast), label: "Toast", keys: "t" },
  Command { id: :put_back, label: "Put the card back", keys: "escape" },
  Command { id: :undo, label: "Undo", keys: "u" },
  Command { id: :redo, label: "Redo", keys: "y" },
  Command { id: :hint, label: "Hint", keys: "h" },
]

pub fn run(request: Request) {
  match request {
    :choose(card) => picking.choose_card(card)
    :put_back => turn.put_card_back()
    :undo => game.take_back()
    :redo => game.redo()
    :hint => game.ask_for_hint()
  }
}
