import ./layout
import ./paints { Paint }

const scraps = 72

// Scraps of every color, thrown once from between the trays. Stepping by irrational amounts
// scatters them evenly, with no need for random numbers.
pub view Confetti(size: Int) {
  <g
    class="confetti"
    transform="translate({layout.between_trays(size).svg()}) scale({size})"
    aria-hidden="true"
  >
    for index in 0..scraps {
      <rect
        width="0.035"
        height="0.035"
        rx="0.008"
        style.fill={Paint.all[index % Paint.all.size].color}
        style.--across="{scatter(index, 0.7549) * 2.8 - 1.4}px"
        style.--height="{-0.5 - scatter(index, 0.5698) * 0.75}px"
        style.animation-delay="{index * 6}ms"
      />
    }
  </g>
}

fn scatter(index: Int, step: F64) -> F64 {
  distance = F64(index) * step
  distance - distance.floor()
}
