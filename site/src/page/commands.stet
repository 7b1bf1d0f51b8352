// What the keys do.
import widgets/shortcuts { Command }
import ../history/laps { last_lap }
import ./visit

pub type Action = zoom_in | zoom_out | tonight | picnic | glide | look_closer | untie

pub const all: List<Command<Action>> = [
  Command { id: :zoom_in, label: "Ten years earlier", keys: "right" },
  Command { id: :zoom_out, label: "Ten years later", keys: "left" },
  Command { id: :tonight, label: "Back to tonight", keys: "home" },
  Command { id: :picnic, label: "All the way in", keys: "end" },
  Command { id: :glide, label: "Glide, or stop gliding", keys: "g" },
  Command { id: :look_closer, label: "Look closer, or see the whole street", keys: "c" },
  Command { id: :untie, label: "Untie the streamers", keys: "escape" },
]

// People try these too, but they'd only clutter the help.
pub const with_aliases: List<Command<Action>> = all + [
  Command { id: :zoom_in, label: "Ten years earlier", keys: "up" },
  Command { id: :zoom_in, label: "Ten years earlier", keys: "plus" },
  Command { id: :zoom_out, label: "Ten years later", keys: "down" },
  Command { id: :zoom_out, label: "Ten years later", keys: "-" },
]

pub fn run(action: Action) {
  match action {
    :zoom_in => visit.step_in()
    :zoom_out => visit.step_out()
    :tonight => visit.go_to(0)
    :picnic => visit.go_to(last_lap)
    :glide => visit.toggle_glide()
    :look_closer => visit.toggle_close_look()
    :untie => visit.untie_all()
  }
}
