// The page: the mold, with its controls beside it.
import router
import site
import widgets/toasts
import widgets/tooltips
import ./page/keys
import ./page/links
import ./page/panel
import ./page/readout
import ./page/viewer { Viewer }

const config = site.Config { wasm: ["site/src/foundry"] }

with links.Copier = links.BrowserCopier {}

task follow_address {
  restart on router.fragment()

  links.arrive(router.fragment())
}

view Page() {
  <main class="dark" on.keydown={keys.press(event)}>
    <div class="picture-area"><Viewer/><panel.Timeline/></div>
    <aside>
      <header>
        <h1>"Casting Without Hollows"</h1>
        <p class="muted">
          "Metal shrinks as it freezes. Keep the last liquid connected to a feeder."
        </p>
        <links.CopyButton/>
      </header>
      <panel.Patterns/>
      <section aria-label="Tools"><panel.Tools/></section>
      <panel.Pouring/>
      <readout.Ledger/>
      <readout.Verdict/>
      <readout.Causes/>
      <footer><panel.TourSwitch/><keys.Help/></footer>
    </aside>
    <toasts.ToastList/>
    <tooltips.Tooltips/>
  </main>
}
