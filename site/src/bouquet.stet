// A vase with one stem for each bouquet that was bought. Those delivered are in bloom.

const golden_angle = 2.399963

// The stems meet at the vase's mouth, which is at (100, 158).
pub view Bouquet(blooms: Int, buds: Int) {
  live stems = blooms + buds
  live scale = 2.9 / F64(max(@stems, 4)).sqrt()

  <svg viewBox="0 0 200 220" aria-hidden="true">
    <path
      class="leaf"
      d="M98 160C70 158 44 146 34 122c28 0 54 14 64 38zM102 160c28-2 54-14 64-38-28 0-54 14-64 38z"
    />
    for index in 0..@stems {
      (x, y) = place(index, @stems)
      <path class="stem" d="M100 165Q100 125 {x} {y}"/>
    }
    for index in 0..@stems {
      (x, y) = place(index, @stems)
      <g
        class="tint-{index % 4}"
        transform="translate({x} {y}) rotate({(x - 100.0) * 0.6}) scale({@scale})"
      >
        if index < blooms { <Bloom/> } else { <Bud/> }
      </g>
    }
    <path
      class="vase"
      d="M84 152h32c-4 14 16 22 16 42 0 12-7 22-14 22H82c-7 0-14-10-14-22 0-20 20-28 16-42z"
    />
  </svg>
}

// The heads spiral outward as a sunflower's seeds do, which spaces any number of them evenly.
fn place(index: Int, stems: Int) -> (F64, F64) {
  distance = ((F64(index) + 0.4) / (F64(stems) + 1.0)).sqrt()
  angle = F64(index) * golden_angle + 1.2
  (100.0 + 80.0 * distance * angle.cos(), 74.0 + 56.0 * distance * angle.sin())
}

view Bloom() {
  <g class="bloom">
    for petal in 0..6 {
      <ellipse class="petal" cy="-12" rx="8" ry="11" transform="rotate({petal * 60})"/>
    }
    <circle r="5.5"/>
  </g>
}

view Bud() {
  <g class="bud">
    <path class="petal" d="M0 4C-13 2-11-14 0-21 11-14 13 2 0 4z"/>
    <path class="leaf" d="M0 6C-9 5-11-3-10-10-5-8-2-5 0-1 2-5 5-8 10-10 11-3 9 5 0 6z"/>
  </g>
}
