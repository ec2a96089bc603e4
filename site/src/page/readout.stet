// What the page says about the pour: a verdict, the ledger, and a label on each starved pocket.
import icons { Icon }
import ../draw/section
import ./bench
import ./words { square_mm }

pub view Verdict() {
  live verdict = words.verdict(bench.latest)

  <div class="verdict verdict-{@verdict.tone.name}">
    <h2 role="status">{@verdict.headline}</h2>
    <p>{@verdict.detail}</p>
    if words.lesson(bench.latest.pattern) is some(lesson) {
      <p class="muted">{lesson}</p>
      <button class="small" on.click={bench.show_cure()}>
        <Icon name={icons.lightbulb}/>
        "Show a cure"
      </button>
    }
  </div>
}

pub view Ledger() {
  live ledger = bench.latest.ledger
  live solid_percent = 100.0 * F64(@ledger.solid) / F64(max(@ledger.poured, 1))

  <section class="ledger" aria-label="Ledger">
    <div class="gauge" class.is-poured={@ledger.poured > 0}>
      <div style.width="{@solid_percent}%"></div>
    </div>
    <dl>
      <Figure label="Drops poured" amount={@ledger.poured.with_commas()}/>
      <Figure label="= solid" amount={@ledger.solid.with_commas()}/>
      <Figure label="+ liquid" amount={@ledger.liquid.with_commas()}/>

      // Each drop of solid has shrunk by one speck.
      <Figure label="Shrinkage" amount={square_mm(@ledger.solid)}/>
      <Figure
        label="= in feeders"
        amount={square_mm(@ledger.feeder_cavity, beside: @ledger.casting_cavity)}
      />
      <Figure label="+ in casting" amount={square_mm(@ledger.casting_cavity)}/>
    </dl>
  </section>
}

view Figure(label: Str, amount: Str) {
  <div><dt>{label}</dt><dd>{amount}</dd></div>
}

// A pocket may leave several cavities. Its label stands on one, and gives their total.
pub view Marks() {
  for k, mark in bench.latest.marks key k {
    at = mark.top / section.size * 100
    <span
      class="mark"
      class.near-left={at.x < 20}
      class.near-right={at.x > 80}
      class.near-top={at.y < 15}
      style.left="{at.x}%"
      style.top="{at.y}%"
    >
      if mark.is_frozen { "{square_mm(mark.specks)} in all" } else { "Cut off" }
    </span>
  }
}
