// The keyboard's shortcuts. One list feeds both the keys and the help.
import widgets/shortcuts { Command }
import ./console
import ./rules/network { Choice }
import ./world/atlas { Site }

pub type Action =
  | run
  | fast
  | hold
  | step_site(Int)
  | route(Choice)
  | suggest
  | plan
  | apply
  | apply_later
  | cancel_booking
  | discard
  | help

pub const commands: List<Command<Action>> = [
  Command { id: :run, label: "Run or pause", keys: "r" },
  Command { id: :fast, label: "Fast", keys: "f" },
  Command { id: :hold, label: "Hold demand", keys: "h" },
  Command { id: :step_site(1), label: "Next site", keys: "j" },
  Command { id: :step_site(-1), label: "Previous site", keys: "k" },
  Command { id: :route(:normal), label: "Normal route", keys: "n" },
  Command { id: :route(:plus_10), label: "10 ms further", keys: "1" },
  Command { id: :route(:plus_20), label: "20 ms further", keys: "2" },
  Command { id: :route(:plus_30), label: "30 ms further", keys: "3" },
  Command { id: :route(:withdrawn), label: "Withdraw", keys: "w" },
  Command { id: :suggest, label: "Preview the first suggestion", keys: "s" },
  Command { id: :plan, label: "Preview the plan, or complete your draft", keys: "p" },
  Command { id: :apply, label: "Apply the preview", keys: "a" },
  Command { id: :apply_later, label: "Apply the preview later", keys: "l" },
  Command { id: :cancel_booking, label: "Cancel the booking", keys: "c" },
  Command { id: :discard, label: "Discard the preview", keys: "escape" },
  Command { id: :help, label: "How it works", keys: "?" },
]

pub fn perform(chosen: Action) {
  match chosen {
    :run => console.toggle_running()
    :fast => console.toggle_fast()
    :hold => console.toggle_hold()
    :step_site(step) =>
      console.select(Site.all[(Int(console.selected) + step).floor_mod(Site.all.size)])
    :route(route) => console.choose(console.selected, route)
    :suggest => console.propose_suggestion(0)
    :plan => console.propose_plan()
    :apply => console.apply()
    :apply_later => console.pick_time()
    :cancel_booking => console.cancel_booking()
    :discard => console.discard()
    :help => console.open(:help)
  }
}
