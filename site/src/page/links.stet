// Copying a link to her mold, and opening the one that's in the page's address.
import browser
import icons { Icon }
import widgets/dialog
import widgets/toasts
import ../link
import ./bench

// The clipboard is behind a port of the page's own, so that a test can have it refuse.
pub port Copier {
  write(text: Str) within 10m -> copied | refused
}

pub data BrowserCopier {}

pub BrowserCopier is Copier {
  fn write(self, text: Str) -> Copier.write {
    if await Clipboard.write(text) { :copied } else { :refused }
  }
}

var has_started = false

// The link that the browser has refused to copy, while it's shown.
var refused: Text? = none

// The page starts with its tour, unless it has been given a link that it can read.
pub fn arrive(fragment: Str) {
  is_starting = not replace(edit @has_started, true)
  if link.read(fragment) is not none {
    say_unreadable.stop()
    bench.open_link(fragment)
    return
  }

  if not fragment.is_empty() {
    say_unreadable()
    bench.forget_link()
  }

  if is_starting { bench.toggle_tour() }
}

// It stays until she has seen it or opened another link, since the tab may be in the background.
action say_unreadable() {
  restart if running

  _ = await toasts.show_with_button("That link couldn't be read", "OK", kind: :error, duration: 0s)
}

action copy_link() {
  restart if running

  fragment = bench.link_fragment else return
  bench.end_tour()
  address = "{window.origin}{window.location.pathname}#{fragment}"
  if await Copier.write(address) is :copied {
    toasts.show("Link copied", kind: :success)
  } else {
    @refused = address
  }
}

pub view CopyButton() {
  <button class="small" disabled={bench.link_fragment is none} on.click={copy_link()}>
    <Icon name={icons.link}/>
    "Copy link"
  </button>
  if @refused is some(address) { <ByHand address={address}/> }
}

view ByHand(address: Str) {
  var field: HTMLTextAreaElement? = none

  <dialog.Dialog class="by-hand" aria-label="Copy the link by hand" on.close={@refused = none}>
    <label>
      "This browser wouldn't copy the link. Select all of it, and copy it from here."
      <textarea
        readonly
        autofocus
        value={address}
        on.mount={@field = element}
        on.focus={@field?.select()}
      ></textarea>
    </label>
    <footer><button on.click={@refused = none}>"Close"</button></footer>
  </dialog.Dialog>
}
