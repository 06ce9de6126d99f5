// The page's keyboard shortcuts.
import widgets/shortcuts { Command }
import ./playback
import ./viewport
import ./views/open_dialog

pub type Action =
  | play
  | back
  | forward
  | previous
  | next
  | zoom_in
  | zoom_out
  | each_vote
  | whole_log
  | open
  | help

pub const all: List<Command<Action>> = [
  Command { id: :play, label: "Play or pause", keys: "k" },
  Command { id: :back, label: "One instant back", keys: "," },
  Command { id: :forward, label: "One instant forward", keys: "." },
  Command { id: :previous, label: "Previous finding", keys: "p" },
  Command { id: :next, label: "Next finding", keys: "n" },
  Command { id: :zoom_in, label: "Zoom in", keys: "plus" },
  Command { id: :zoom_out, label: "Zoom out", keys: "-" },
  Command { id: :each_vote, label: "Each vote", keys: "v" },
  Command { id: :whole_log, label: "Whole log", keys: "0" },
  Command { id: :open, label: "Paste a log", keys: "o" },
  Command { id: :help, label: "Help", keys: "?" },
]

pub var shows_help = false

pub fn close_help() { @shows_help = false }

pub fn run(action: Action) {
  match action {
    :play => playback.toggle()
    :back => viewport.step(-1)
    :forward => viewport.step(1)
    :previous => if viewport.previous_finding is some(finding) { viewport.show_finding(finding) }
    :next => if viewport.next_finding is some(finding) { viewport.show_finding(finding) }
    :zoom_in => viewport.zoom(2.0)
    :zoom_out => viewport.zoom(0.5)
    :each_vote => viewport.show_each_vote()
    :whole_log => viewport.show_all()
    :open => open_dialog.show()
    :help => @shows_help = true
  }
}
