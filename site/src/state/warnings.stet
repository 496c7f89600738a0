// The toasts that an edit can bring up.
import widgets/toasts
import ../rules/plan { Refusal }
import ../words

pub fn show_refusal(reason: Refusal) { toasts.show(words.refusal(reason), kind: :warning) }

// Each warning takes the last one's place, since two would cover the switch. Only a toast that has
// a button can be taken back.
pub action show_new_numbers() {
  restart if running

  warning = "The zones may have new numbers. Check who goes first."
  _ = await toasts.show_with_button(warning, "OK", kind: :warning, duration: 5s)
}
