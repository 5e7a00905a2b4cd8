// The maker's colors and tools.
import icons { Icon }
import ./draft { Color, most_pairs }
import ./grid
import ./making { Tool }
import ./paints
import ./piece { Initial, Slab }

pub view Palette() {
  <div class="palette">
    <div class="colors" role="group" aria-label="Colours">
      for pair in 0..most_pairs { <ColorCard pair={pair}/> }
    </div>
    <div class="tools" style.--paint={paints.of(making.chosen_pair).color}>
      <ToolButton tool={:eraser}><Icon name={icons.eraser}/>"Eraser"</ToolButton>
    </div>
  </div>
}

view ColorCard(pair: Color) {
  paint = paints.of(pair)
  is_chosen = making.chosen_pair == pair

  <button
    type="button"
    class="plain color-card"
    class.chosen={is_chosen}
    style.--paint={paint.color}
    aria-label={paint.title}
    aria-pressed={is_chosen and making.tool == :brush}
    on.click={making.choose_color(pair)}
  >
    <svg viewBox="-0.5 -0.5 1 1.07" style.color={paint.color} aria-hidden="true">
      <Slab shape={[grid.origin]}/>
      <g transform="scale(1.7)"><Initial pair={pair}/></g>
    </svg>
    <b>{paint.title}</b>
    if making.culprit == pair { <span class="warning-mark">"!"</span> }
  </button>
}

view ToolButton(tool: Tool, children: view()) {
  <button type="button" aria-pressed={making.tool == tool} on.click={making.choose_tool(tool)}>
    children()
  </button>
}
