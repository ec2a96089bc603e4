// Opening the link that's in the page's address.
import widgets/toasts
import ../link
import ./bench

var has_started = false

// The page starts with its tour, unless it has been given a link that it can read.
pub fn arrive(fragment: Str) {
  is_starting = not replace(edit @has_started, true)
  if link.read(fragment) is not none {
    say_unreadable.stop()
    bench.open_link(fragment)
    return
  }

  if not fragment.is_empty() {
    say_unreadable()
    bench.forget_link()
  }

  if is_starting { bench.toggle_tour() }
}

// It stays until she has seen it or opened another link, since the tab may be in the background.
action say_unreadable() {
  restart if running

  _ = await toasts.show_with_button("That link couldn't be read", "OK", kind: :error, duration: 0s)
}
