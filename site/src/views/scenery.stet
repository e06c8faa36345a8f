// The city. It's 768 wide about the origin, and its road is 38 below that.

pub view Scenery(is_night: Bool) {
  <linearGradient id="dawn" x2="0" y2="1">
    <stop offset="0" stop-color="#5f7fb8"/>
    <stop offset="0.42" stop-color="#f2b692"/>
    <stop offset="0.75" stop-color="#ffe9b8"/>
  </linearGradient>
  <rect x="-384" y="-200" width="768" height="240" fill="url(#dawn)"/>
  <g class="sun" class.set={is_night}>
    <circle cx="-70" cy="-104" r="62" opacity="0.16"/>
    <circle cx="-70" cy="-104" r="46" opacity="0.25"/>
    <circle cx="-70" cy="-104" r="32"/>
  </g>
  <path
    class="birds"
    d="M-215-150q6-5 10 1q4-6 10-3M-180-165q4-4 8 1q3-5 8-3M-172-140q4-4 7 1q3-5 7-3"
  />
  <path class="hills" d="M-384-62l70-26 60 18 70-14 90 22 200 6 110-30 70 20 50-14 48 16V40H-384Z"/>
  <Ziggurat/>
  for (x, size) in [(-322, 1.0), (-278, 0.78), (-168, 0.7), (262, 0.8), (318, 1.05)] key x {
    <Palm x={x} size={size}/>
  }
  <path class="wall" d="M-384-48{"h6v-6h12v6h6".repeat(32)}V40H-384Z"/>
  <rect class="road" x="-384" y="38" width="768" height="44"/>
  <path class="glaze" d="M-384 61H384"/>
  <path class="rosettes" d="M-372 61H384"/>
  <rect class="darkness" class.lifted={not is_night} x="-384" y="-200" width="768" height="282"/>
}

view Ziggurat() {
  <g transform="translate(70 -46)">
    <path class="brick" d="M-135 0l10-36h28l8-28h28l6-24h30v-24h50v24h30l6 24h28l8 28h28l10 36Z"/>
    <path class="stairs" d="M-17 0l8-88h18l8 88Z"/>
    <path class="courses" d="M-97-36H97M-61-64H61M-25-88H25M0-90v-12"/>
    <path class="niches" d="M-116-20H-22M116-20H22M-82-50H-18M82-50H18M-48-76H-14M48-76H14"/>
  </g>
}

view Palm(x: Int, size: F64) {
  <g class="palm" transform="translate({x} -46) scale({size})">
    <path d="M-4 0Q-4-40 2-72h4Q2-40 4 0Z"/>
    for degrees in [-25, 10, 45] {
      for side in [-1, 1] {
        <path
          d="M0 0Q20-20 42 0Q20-9 0 0Z"
          transform="translate(4 -72) scale({side} 1) rotate({degrees})"
        />
      }
    }
  </g>
}
