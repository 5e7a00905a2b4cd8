// The maker's colors and tools.
import icons { Icon }
import ./draft { Color, Plan, most_pairs }
import ./grid
import ./making { Tool }
import ./paints
import ./piece { Initial, Slab }
import ./ties { Slide, Spin }

pub view Palette() {
  <div class="palette">
    <div class="colors" role="group" aria-label="Colours">
      for pair in 0..most_pairs { <ColorCard pair={pair}/> }
    </div>
    <div class="tools" style.--paint={paints.of(making.chosen_pair).color}>
      <ToolButton tool={:eraser}><Icon name={icons.eraser}/>"Eraser"</ToolButton>
      <ToolButton tool={:pin}><Icon name={icons.map_pin}/>"Pin"</ToolButton>
      <button
        type="button"
        class="raised"
        disabled={making.chosen_plan.pose is none}
        on.click={making.turn_pointer(1)}
      >
        <Icon name={icons.rotate_cw}/>"Turn pointer"
      </button>
      <TieChoice/>
    </div>
  </div>
}

view ColorCard(pair: Color) {
  paint = paints.of(pair)
  plan = making.current.plans[pair]
  is_chosen = making.chosen_pair == pair

  <button
    type="button"
    class="plain color-card"
    class.chosen={is_chosen}
    style.--paint={paint.color}
    aria-label={paint.title}
    aria-pressed={is_chosen and making.tool == :brush}
    on.click={making.choose_color(pair)}
  >
    <svg viewBox="-0.5 -0.5 1 1.07" style.color={paint.color} aria-hidden="true">
      <Slab shape={[grid.origin]}/>
      <g transform="scale(1.7)"><Initial pair={pair}/></g>
    </svg>
    <b>{paint.title}</b>
    <span class="tie-words">
      <span>{plan.slide.map(slide => "{slide.meaning}, ") else "No steps yet, "}</span>
      <span>{plan.spin.map(spin => "{spin.meaning}.") else "no turns yet."}</span>
    </span>
    if making.culprit == pair { <span class="warning-mark">"!"</span> }
  </button>
}

view ToolButton(tool: Tool, children: view()) {
  <button
    type="button"
    class="raised"
    aria-pressed={making.tool == tool}
    on.click={making.choose_tool(tool)}
  >
    children()
  </button>
}

// The chosen pair's tie. Steps and turns that would only copy the piece can't be had together.
view TieChoice() {
  plan = making.chosen_plan
  title = paints.of(making.chosen_pair).title

  <div class="tie">
    <select
      aria-label="Steps"
      value={plan.slide?.name else ""}
      on.change={making.change_plan(it => it.slide = Slide.from_name(value))}
    >
      <option value="" disabled>"{title}’s steps…"</option>
      for slide in Slide.all {
        <option value={slide.name} disabled={not Plan { ..plan, slide }.is_contrary()}>
          {slide.meaning}
        </option>
      }
    </select>
    <select
      aria-label="Turns"
      value={plan.spin?.name else ""}
      on.change={making.change_plan(it => it.spin = Spin.from_name(value))}
    >
      <option value="" disabled>"{title}’s turns…"</option>
      for spin in Spin.all {
        <option value={spin.name} disabled={not Plan { ..plan, spin }.is_contrary()}>
          {spin.meaning}
        </option>
      }
    </select>
  </div>
}
