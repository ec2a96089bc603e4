// The controls beside the mold.
import icons { Icon }
import ../drafting { Tool }
import ../patterns { Pattern }
import ./bench
import ./words

pub view Patterns() {
  <div class="choices" role="group" aria-label="Pattern">
    for pattern in Pattern.all {
      <button aria-pressed={bench.latest.pattern == pattern} on.click={bench.choose(pattern)}>
        {pattern.title}
      </button>
    }
  </div>
}

pub view Tools() {
  live radius = bench.brush.radius.to_int_clamped()

  <div class="choices" role="group" aria-label="Tool">
    for tool in Tool.all {
      <button aria-pressed={bench.brush.tool == tool} on.click={bench.pick_up(tool)}>
        <span class="swatch swatch-{tool.name}"></span>
        {words.tool_name(tool)}
      </button>
    }
    <button disabled={not bench.latest.can_undo} on.click={bench.undo()}>
      <Icon name={icons.undo_2}/>
      "Undo"
    </button>
  </div>
  <label class="brush-size">
    "Brush size"
    <input type="range" min="2" max="20" value={@radius} on.input={bench.resize_brush(value)}/>
  </label>
  <p class="tool-hint muted">{words.tool_hint(bench.brush.tool)}</p>
}

pub view Pouring() {
  <div class="pouring">
    <button class="primary" disabled={bench.latest.casting_area == 0} on.click={bench.pour()}>
      <Icon name={icons.flame}/>
      if bench.latest.stage == :empty { "Pour" } else { "Pour again" }
    </button>
    <SpeedButton speed={:paused} label="Pause" icon={icons.pause}/>
    <SpeedButton speed={:fast} label="Fast forward" icon={icons.fast_forward}/>
  </div>
}

view SpeedButton(speed: bench.Speed, label: Str, icon: icons.Drawing) {
  <button
    class="icon"
    aria-label={label}
    data-tip={label}
    aria-pressed={bench.speed == speed}
    on.click={bench.toggle_speed(speed)}
  >
    <Icon name={icon}/>
  </button>
}
