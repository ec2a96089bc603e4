// The controls beside the mold.
import icons { Icon }
import ../drafting { Tool }
import ../patterns { Pattern }
import ./bench
import ./words

pub view Patterns() {
  <div class="choices" role="group" aria-label="Pattern">
    for pattern in Pattern.all if pattern != :sent {
      <button aria-pressed={bench.latest.pattern == pattern} on.click={bench.choose(pattern)}>
        {pattern.title}
      </button>
    }
  </div>
  if bench.latest.pattern == :your_own {
    <div class="keeping">
      <KeepingNote/>
      <button on.click={bench.clear()}><Icon name={icons.trash_2}/>"Clear"</button>
    </div>
  } else if bench.latest.pattern == :sent {
    <p class="muted">
      "This mold came by a link. Changes to it aren't kept, and leave your own drawing alone."
    </p>
  }
}

view KeepingNote() {
  <div role="status">
    if bench.is_kept_unreadable { <p class="warning">"The kept drawing couldn't be read."</p> }
    if bench.has_save_failed {
      <p class="warning">"This browser won't save your drawing, so a reload will lose it."</p>
    } else if not bench.is_kept_unreadable {
      <p class="muted">"This browser keeps your drawing."</p>
    }
  </div>
}

pub view Tools() {
  live radius = bench.brush.radius.to_int_clamped()

  <div class="choices" role="group" aria-label="Tool">
    for tool in Tool.all {
      <button aria-pressed={bench.brush.tool == tool} on.click={bench.pick_up(tool)}>
        <span class="swatch swatch-{tool.name}"></span>
        {words.tool_name(tool)}
      </button>
    }
    <button disabled={not bench.latest.can_undo} on.click={bench.undo()}>
      <Icon name={icons.undo_2}/>
      "Undo"
    </button>
  </div>
  <label class="brush-size">
    "Brush size"
    <input type="range" min="2" max="20" value={@radius} on.input={bench.resize_brush(value)}/>
  </label>
  <p class="tool-hint muted">{words.tool_hint(bench.brush.tool)}</p>
}

// Its room is kept while there's no slider, or the picture would move in the middle of a stroke.
pub view Timeline() {
  <div class="timeline">
    if bench.slider is some(slider) {
      share = "{slider.percent_solid}% solid"
      <label for="timeline">"Timeline"</label>
      <input
        id="timeline"
        type="range"
        min="0"
        max={slider.latest}
        value={slider.moment}
        aria-valuetext={share}
        on.input={bench.wind(value)}
      />
      <span>{share}</span>
    }
  </div>
}

pub view Pouring() {
  <div class="pouring">
    <button class="primary" disabled={not bench.can_pour} on.click={bench.pour()}>
      <Icon name={icons.flame}/>
      if bench.latest.stage == :empty { "Pour" } else { "Pour again" }
    </button>
    <Toggle
      label="Pause"
      icon={icons.pause}
      is_on={bench.speed == :paused}
      on.toggle={bench.toggle_speed(:paused)}
    />
    <Toggle
      label="Fast forward"
      icon={icons.fast_forward}
      is_on={bench.speed == :fast}
      on.toggle={bench.toggle_speed(:fast)}
    />
    <Toggle
      label="Show the order of freezing"
      icon={icons.target}
      is_on={bench.shows_order}
      on.toggle={bench.toggle_order()}
    />
  </div>
}

view Toggle(label: Str, icon: icons.Drawing, is_on: Bool, on.toggle) {
  <button
    class="icon"
    aria-label={label}
    data-tip={label}
    aria-pressed={is_on}
    on.click={on.toggle()}
  >
    <Icon name={icon}/>
  </button>
}

pub view TourSwitch() {
  <label>
    <input
      type="checkbox"
      role="switch"
      checked={bench.is_touring}
      on.change={bench.toggle_tour()}
    />
    "Tour the patterns"
  </label>
}
