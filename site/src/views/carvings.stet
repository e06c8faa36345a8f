// The six figures. Each faces right, and fits a box 60 wide and 80 high round the origin.
import ../rules/figures { Figure }

pub view Carving(figure: Figure) {
  <g class="carving" data-figure={figure.name}>
    match figure {
      :king => <King/>
      :drummer => <Drummer/>
      :goat => <Goat/>
      :crane => <Crane/>
      :bearer => <Bearer/>
      :lion => <Lion/>
    }
  </g>
}

// A figure by itself, to go beside words that name it.
pub view Portrait(figure: Figure) {
  <svg class="portrait" viewBox="-32 -43 64 84" aria-hidden="true"><Carving figure={figure}/></svg>
}

view King() {
  <path class="limb leg" d="M-4 20 -7 36h6"/>
  <path class="limb leg other" d="M3 20 6 36h6"/>
  <path d="M-10-11Q-2-15 6-12L6 2 13 28H-15L-7 2Z"/>
  <circle cx="0" cy="-20" r="6.5"/>
  <circle cx="-7" cy="-18" r="3.6"/>
  <path d="M5-24 10-19 6-18 10-7H3L0-16Z"/>
  <path class="gold" d="M-7-25-10-38-4-33 0-40 4-33 10-38 7-25Z"/>
  <path class="cut" d="M-6 2H5M-8 11H7M-11 19H9M-9 22v4M-4 22v4M1 22v4M6 22v4M2-21h1M-7-10 3 0"/>
  <g class="staff">
    <path class="limb" d="M3-8 11 1 20-3"/>
    <path class="limb thin" d="M21-20V34"/>
    <circle class="gold" cx="21" cy="-23" r="4"/>
  </g>
}

view Drummer() {
  <path class="limb leg" d="M-11 12-14 25-19 36h6"/>
  <path class="limb leg other" d="M-5 12 0 24 0 36h6"/>
  <path d="M-17-16H0L-4 0 2 17H-19L-13 0Z"/>
  <circle cx="-8" cy="-26" r="6.8"/>
  <path d="M-3-30 2-24-3-23-6-15H-11V-22ZM-13-30-22-33-19-27-22-22Z"/>
  <path class="cut" d="M-12 0H-5M-14 9-15 15M-9 9v6M-4 9-3 15M-5-26h1M-14-29-3-30.5"/>
  <circle cx="13" cy="-2" r="14.5"/>
  <circle class="gold" cx="13" cy="-2" r="10"/>
  <circle cx="13" cy="-2" r="2.5"/>
  <path class="limb" d="M-15-14-23-5-15 1"/>
  <g class="beater">
    <path class="limb" d="M-3-14 6-18 10-26"/>
    <path class="limb thin" d="M9-26 20-30"/>
    <circle cx="22" cy="-31" r="3.4"/>
  </g>
}

view Goat() {
  <path class="limb slim leg" d="M-17 12-22 25-21 37"/>
  <path class="limb slim leg other" d="M-12 12-14 25-10 37"/>
  <path class="limb slim leg other" d="M5 12 4 25 2 37"/>
  <path class="limb slim leg" d="M9 12 15 24 14 37"/>
  <path d="M-20 0Q-8 2 3-2L14 3Q15 16 5 17H-12Q-24 17-22 4L-27-7Q-21-6-20 0Z"/>
  <path class="cut" d="M-14 6-16 12M-8 6-10 13M-2 6-4 13M4 5 2 12"/>
  <g class="head">
    <path class="limb slim" d="M14-17C12-38-8-42-15-24"/>
    <path class="limb thin" d="M12-16C7-28-2-30-6-21"/>
    <path d="M1 2 9-13 1-16 10-18Q16-21 20-16L28-9Q28-5 24-5L22 4 19-5 16-5 14 6Z"/>
    <path class="cut" d="M17-13h1"/>
    <circle class="gold" cx="15" cy="5" r="3"/>
  </g>
}

view Crane() {
  <path class="limb thin leg" d="M-6 9-10 23-10 37h7"/>
  <path class="limb thin leg other" d="M0 9 1 23 7 37h7"/>
  <path d="M11 0Q9 13-5 13-14 13-27 18L-22 11-29 10-21 5Q-12-9 2-8 10-7 11 0Z"/>
  <path class="cut" d="M3-2Q2 8-16 8M-3-2Q-6 3-14 3"/>
  <g class="head">
    <path class="limb" d="M6-1C20-9 0-19 7-30"/>
    <circle cx="9" cy="-31" r="5"/>
    <path class="limb thin" d="M7-34Q1-39-5-36"/>
    <path class="gold" d="M13-34 28-28 13-28Z"/>
    <path class="cut" d="M9-32h1"/>
  </g>
}

view Bearer() {
  <path class="limb leg" d="M-3 22-7 36h6"/>
  <path class="limb leg other" d="M3 22 6 36h6"/>
  <path d="M-7-3H7L4 9Q10 18 9 28H-10Q-10 17-4 9Z"/>
  <circle cx="0" cy="-10" r="5.8"/>
  <path d="M4-13 9-8 3-7Z"/>
  <path class="cut" d="M-3 9H3M-7 23l3.5-4 3.5 4 3.5-4 3 4M2-11h1"/>
  <g class="jar">
    <path class="limb slim" d="M-5-1-18-10-13-25M5-1 18-10 13-25"/>
    <path d="M-7-40H7L5-35C18-32 13-20 5-16H-5C-13-20-18-32-5-35Z"/>
    <path class="gold" d="M-12-29H12L11-24H-11Z"/>
  </g>
}

view Lion() {
  <path class="limb stout leg" d="M-18 16-23 27-22 35h3"/>
  <path class="limb stout leg other" d="M-14 16-13 27-10 35h3"/>
  <path class="limb stout leg other" d="M5 16 3 35h3"/>
  <path class="limb stout leg" d="M11 15 16 26 17 35h3"/>
  <g class="tail">
    <path class="limb thin" d="M-20 8C-34 0-18-8-23-17"/>
    <ellipse cx="-24" cy="-20" rx="3.4" ry="5"/>
  </g>
  <path d="M-17 4Q-6 6 4 1L16 8Q16 22 4 22L-10 19Q-24 23-23 11-22 5-17 4Z"/>
  <g class="head">
    <path d="M20-19 15-25 10-22 3-25 1-19-6-18-5-12-10-7-6-3-8 4-2 5-1 12 5 10 10 15 13 10 20 10 21 0Z"/>
    <path
      class="gold"
      d="M7-12Q4-19 11-17L13-15Q20-16 23-11L29-8Q30-2 23-2L27 1Q20 6 12 2 5-3 7-12Z"
    />
    <circle cx="19" cy="-9" r="1.5"/>
    <path class="cut" d="M2-13Q-3-5 3 4"/>
  </g>
}
