// The drawings. They take their movement from art.css.
import ../words { Treasure }

// The dragon faces left, toward the loose coins.
pub view Dragon(is_speaking: Bool) {
  <svg
    class="dragon"
    class.speaking={is_speaking}
    viewBox="0 0 310 280"
    role="img"
    aria-label="A red dragon in spectacles"
  >
    <ellipse cx="180" cy="274" rx="130" ry="6" fill="#0006"/>
    <g fill="#e9ae33" stroke="#96600f">
      <path d="M62 274C80 250 120 240 150 250C200 236 270 244 302 274Z"/>
      <path
        fill="#ffd257"
        d="M78 268a8 3.5 0 1 0 0 -.1ZM94 258a8 3.5 0 1 0 0 -.1ZM108 270a8 3.5 0 1 0 0 -.1ZM44 275a8 3.5 0 1 0 0 -.1ZM262 268a8 3.5 0 1 0 0 -.1ZM236 273a8 3.5 0 1 0 0 -.1Z"
      />
    </g>
    <path fill="#b5352f" d="M205 266C280 276 308 228 287 182C285 216 258 230 220 216Z"/>
    <path
      fill="#f3b43f"
      d="M280 158C298 168 305 182 301 196L288 187L274 196C270 184 272 170 280 158Z"
    />
    <g>
      <path
        fill="#7d2536"
        d="M182 156C186 96 222 48 280 34C270 58 274 80 292 98C270 96 258 108 262 132C244 122 230 134 232 160C218 150 204 156 200 178Z"
      />
      <path
        fill="none"
        stroke="#c8453a"
        stroke-width="5"
        stroke-linecap="round"
        d="M186 156C190 96 224 50 280 34M214 76Q255 74 290 97M214 76Q246 96 261 130M214 76Q230 116 231 157"
      />
    </g>
    <path
      fill="#f3b43f"
      d="M160 82l24 -2l-10 20l22 8l-15 14l22 12l-12 12l26 8l-8 14l25 10l-10 13l22 16l-14 10l-62 -40Z"
    />
    <path
      fill="#d6483b"
      d="M126 95C150 78 174 88 179 116C184 142 235 166 238 220C240 255 215 268 175 268C130 268 112 245 114 210C116 175 134 150 126 95Z"
    />
    <path
      fill="#fbd9a0"
      d="M127 108C132 152 116 178 114 210C112 245 128 268 168 268C152 245 149 215 153 186C156 160 152 134 147 108Z"
    />
    <path
      fill="none"
      stroke="#e0a868"
      stroke-width="2"
      d="M128 134h23M124 154h30M119 174h35M115 196h37M114 218h38M119 240h37"
    />
    <path
      fill="#b5352f"
      d="M226 236C230 196 176 190 172 228C171 240 176 248 180 252C160 250 148 258 150 269H206C218 266 225 252 226 236Z"
    />
    <path fill="#fff3d6" d="M152 260l-10 9h11ZM163 260l-9 9h11Z"/>
    <g class="arm">
      <path
        fill="none"
        stroke="#b5352f"
        stroke-width="19"
        stroke-linecap="round"
        stroke-linejoin="round"
        d="M166 166L130 194L88 186"
      />
      <path fill="#fff3d6" d="M82 178l-14 -3l10 11ZM80 186l-13 2l14 7Z"/>
      <g fill="#ffd257" stroke="#a86a12" stroke-width="1.5">
        <circle cx="84" cy="169" r="8"/>
        <circle cx="98" cy="171" r="8"/>
        <circle cx="92" cy="160" r="8"/>
      </g>
    </g>
    <DragonHead/>
  </svg>
}

view DragonHead() {
  <g class="head">
    <path fill="#e2c48f" d="M118 42C120 24 130 12 146 6C140 18 138 30 139 42Z"/>
    <path fill="#fff3d6" d="M138 44C146 26 162 16 184 16C170 26 162 40 160 56Z"/>
    <path fill="#4a1220" d="M62 90H135V104Z"/>
    <path
      class="jaw"
      fill="#c23c34"
      d="M134 88L56 92C56 106 74 112 100 113C122 114 140 110 147 100Z"
    />
    <path fill="#fff" d="M62 92l5 10l5 -10ZM82 93l4 8l4 -8Z"/>
    <path
      fill="#d6483b"
      d="M166 70C166 42 140 30 115 36C100 40 94 52 78 55C72 46 58 48 56 57C44 59 38 66 38 77C38 90 52 94 70 94C95 96 112 96 126 90C130 112 168 106 166 70Z"
    />
    <path fill="#b5352f" d="M152 70C164 58 178 54 190 56C184 70 172 80 156 82Z"/>
    <ellipse cx="63" cy="62" rx="4" ry="3" fill="#4a1220"/>
    <ellipse cx="138" cy="82" rx="9" ry="6" fill="#f0796a"/>
    <circle cx="116" cy="62" r="11" fill="#fff8e6"/>
    <circle cx="112" cy="64" r="6" fill="#2a1420"/>
    <circle cx="110" cy="62" r="2" fill="#fff"/>
    <g fill="none" stroke="#ffd257" stroke-width="2.5" stroke-linecap="round">
      <circle cx="114" cy="63" r="16"/>
      <path d="M130 61L154 64M98 60Q94 54 89 53"/>
    </g>
  </g>
}

// One thing of a kind, in a square that's 24 units wide.
pub view TreasureShape(treasure: Treasure) {
  match treasure {
    :coin => {
      <circle cx="12" cy="12" r="9.5" fill="#ffd257"/>
      <circle cx="12" cy="12" r="6" fill="none" stroke="#c98a1b" stroke-width="1.5"/>
    }
    :stack => {
      <path fill="#e9ae33" d="M4 6V19C4 24 20 24 20 19V6Z"/>
      <path fill="none" stroke="#96600f" d="M4 10C6 14 18 14 20 10M4 14.5C6 18.5 18 18.5 20 14.5"/>
      <ellipse cx="12" cy="6" rx="8" ry="3.5" fill="#ffe08a"/>
    }
    :bag => {
      <path fill="#cf9a62" d="M9 8L6 2H18L15 8C22 12 24 23 16 23H8C0 23 2 12 9 8Z"/>
      <path stroke="#6d3f1c" stroke-width="2" d="M8 8H16"/>
      <circle cx="12" cy="16" r="3" fill="#ffe08a"/>
    }
    :chest => {
      <path fill="#b0622f" d="M1 22V10Q1 4 7 4H17Q23 4 23 10V22Z"/>
      <path stroke="#ffd257" stroke-width="1.5" d="M1 12H23M6 4V22M18 4V22"/>
      <rect x="10" y="10" width="4" height="6" rx="1" fill="#ffe08a"/>
    }
    :cart => {
      <path fill="#ffd257" d="M3 9Q12 -3 21 9Z"/>
      <path fill="#7f93ad" d="M1 8H23L20 19H4Z"/>
      <circle cx="7" cy="20" r="3" fill="#d3dceb"/>
      <circle cx="17" cy="20" r="3" fill="#d3dceb"/>
    }
    :vault => {
      <rect x="2" y="2" width="20" height="21" rx="3" fill="#4fa79b"/>
      <circle cx="12" cy="12.5" r="5.5" fill="#1d524f"/>
      <path stroke="#ffe08a" stroke-width="1.5" d="M12 5V20M4.5 12.5H19.5"/>
    }
    :cave => {
      <path fill="#9279bd" d="M0 23L3 10L10 3L19 6L24 23Z"/>
      <path fill="#22142f" d="M6 23C6 7 18 7 18 23Z"/>
      <path fill="#ffd257" d="M7 23Q12 14 17 23Z"/>
    }
    :mountain => {
      <path fill="#6f8fd0" d="M0 23L10 2L15 12L18 9L24 23Z"/>
      <path fill="#ffe08a" d="M10 2L14 10L11 9L9 12L6 10Z"/>
    }
    :kingdom => {
      <path fill="#e6d5f2" d="M1 23V8H7V13H9V6H15V13H17V8H23V23H15V18Q12 14 9 18V23Z"/>
      <path fill="#e8604c" d="M0 8L4 2L8 8ZM8 6L12 0L16 6ZM16 8L20 2L24 8Z"/>
    }
  }
}

pub view DrumShape() {
  <svg viewBox="0 0 40 32" aria-hidden="true">
    <path fill="#7a3b2a" d="M3 8L6 26C10 33 30 33 34 26L37 8Z"/>
    <path
      fill="none"
      stroke="#e2c48f"
      stroke-linejoin="round"
      d="M4 11L10 29L14 14L20 31L26 14L30 29L36 11"
    />
    <ellipse
      cx="20"
      cy="8"
      rx="17"
      ry="6.5"
      fill="currentColor"
      stroke="#3d1c17"
      stroke-width="1.5"
    />
  </svg>
}

pub view Stalactites() {
  <svg class="stalactites" viewBox="0 0 900 200" preserveAspectRatio="none" aria-hidden="true">
    <path
      fill="#2a1d3d"
      d="M0 0V190L22 90L40 130L62 50L110 30L135 96L158 36L210 20L228 64L250 16L640 14L690 34L706 84L726 28L790 22L812 70L830 30L862 56L880 140L900 96V0Z"
    />
    <path
      fill="#150e20"
      d="M0 0V110L14 30L90 10L180 8L194 40L208 6L740 6L756 48L772 8L846 12L858 92L876 26L900 50V0Z"
    />
  </svg>
}
