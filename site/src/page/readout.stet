// What the page says about the pour: a verdict, the ledger, a label on each starved pocket, and why
// it starved.
import icons { Icon }
import shading { Vec2 }
import ../grid
import ../labels { Label }
import ../shapes
import ../tags
import ./bench
import ./words { square_mm }

pub view Verdict() {
  live verdict = words.verdict(bench.latest)

  <div class="verdict verdict-{@verdict.tone.name}">
    <h2 role="status">{@verdict.headline}</h2>
    <p>{@verdict.detail}</p>
    if words.lesson(bench.latest.pattern) is some(lesson) {
      <p class="muted">{lesson}</p>
      <button class="small" on.click={bench.show_cure()}>
        <Icon name={icons.lightbulb}/>
        "Show a cure"
      </button>
    }
  </div>
}

pub view Causes() {
  live entries = bench.latest.entries

  if not @entries.is_empty() {
    <section class="causes" aria-labelledby="causes-title">
      <h2 id="causes-title">"Why each hollow starved"</h2>
      <ol>
        for k, entry in @entries {
          <li>
            <button
              class="plain"
              aria-current={bench.singled_out == entry.hollow}
              on.click={bench.look_into(entry)}
            >
              <span class="tag">"{k + 1}"</span>
              <strong>{words.cause_name(entry.cause)}</strong>
              <span>"{square_mm(entry.specks)}, cut off at {entry.percent_solid}% solid"</span>
              <span class="muted">{words.cause_advice(entry.cause)}</span>
            </button>
          </li>
        }
      </ol>
    </section>
  }
}

pub view Ledger() {
  live ledger = bench.latest.ledger
  live solid_percent = 100.0 * F64(@ledger.solid) / F64(max(@ledger.poured, 1))

  <section class="ledger" aria-label="Ledger">
    <div class="gauge" class.is-poured={@ledger.poured > 0}>
      <div style.width="{@solid_percent}%"></div>
    </div>
    <dl>
      <Figure label="Drops poured" amount={@ledger.poured.with_commas()}/>
      <Figure label="= solid" amount={@ledger.solid.with_commas()}/>
      <Figure label="+ liquid" amount={@ledger.liquid.with_commas()}/>

      // Each drop of solid has shrunk by one speck.
      <Figure label="Shrinkage" amount={square_mm(@ledger.solid)}/>
      <Figure
        label="= in feeders"
        amount={square_mm(@ledger.feeder_cavity, beside: @ledger.casting_cavity)}
      />
      <Figure label="+ in casting" amount={square_mm(@ledger.casting_cavity)}/>
    </dl>
  </section>
}

view Figure(label: Str, amount: Str) {
  <div><dt>{label}</dt><dd>{amount}</dd></div>
}

// A pocket may leave several cavities. Its label points to one, and gives their total.
pub view Labels() {
  // The report is new on every frame, but labels are only laid out when one of these has changed.
  live hollows = bench.latest.hollows
  live spots = bench.latest.spots
  live placed = labels.lay_out(@hollows, @spots)
  live starved = @hollows.map(it => it.top) + @spots.map(it => shapes.center_of(it.at))

  <svg class="leaders" viewBox="0 0 {grid.width} {grid.height}" aria-hidden="true">
    for label in @placed {
      (from, to) = (@hollows[label.number].top, label.berth.center())
      <line x1={from.x} y1={from.y} x2={to.x} y2={to.y}/>
    }
  </svg>
  for label in @placed {
    hollow = @hollows[label.number]
    <div
      class="berth"
      style.left="{percent(label.berth.left, grid.width)}%"
      style.top="{percent(label.berth.top, grid.height)}%"
      style.width="{percent(labels.width, grid.width)}%"
      style.height="{percent(labels.height, grid.height)}%"
    >
      <span class="hollow-label">
        if hollow.is_frozen { "{square_mm(hollow.specks)} in all" } else { "Cut off" }
      </span>
    </div>
  }
  <div class="chokes"><Chokes starved={@starved} placed={@placed}/></div>
}

// Each choke is in the middle of a diamond, with a line to its entry's number.
view Chokes(starved: [Vec2], placed: [Label]) {
  live chokes = bench.latest.chokes
  live tagged = tags.lay_out(@chokes, starved, placed)

  <svg viewBox="0 0 {grid.width} {grid.height}" aria-hidden="true">
    for tag in @tagged key tag.choke.hollow {
      (from, to) = (shapes.center_of(tag.choke.at), tag.center())
      <line x1={from.x} y1={from.y} x2={to.x} y2={to.y}/>
    }
  </svg>
  for tag in @tagged key tag.choke.hollow {
    (point, center) = (shapes.center_of(tag.choke.at), tag.center())
    <div
      class="choke"
      class.is-singled-out={bench.singled_out == tag.choke.hollow}
      role="img"
      aria-label="Choke {tag.choke.number}"
      style.left="{100 * point.x / grid.width}%"
      style.top="{100 * point.y / grid.height}%"
    ></div>
    <div
      class="tag"
      aria-hidden="true"
      style.left="{100 * center.x / grid.width}%"
      style.top="{100 * center.y / grid.height}%"
      style.max-width="{percent(tags.size, grid.width)}%"
    >
      "{tag.choke.number}"
    </div>
  }
}

fn percent(part: Int, whole: Int) -> F64 { 100.0 * F64(part) / F64(whole) }
