// The brick oven, with whatever is in it.
import ../game { Stroke }
import ../rules/dough { Dough }
import ../rules/floor { Patch, patches }
import ../rules/oven { Oven, deepest_chill_degrees }
import ./bread { Bread }
import ./looks
import ./perspective

const mouth = "M26 415V250A294 190 0 0 1 614 250V415"

pub view OvenPicture() {
  live oven = game.kitchen.oven

  <svg viewBox="0 0 {perspective.width} {perspective.height}" aria-hidden="true">
    <Paints/>
    <rect width="640" height="440" fill="url(#bricks)"/>
    <rect width="640" height="440" fill="url(#soot)"/>
    <Vault degrees={@oven.degrees()}/>
    for patch in patches key patch.index() { <Tile patch={patch} oven={@oven}/> }
    <Arch/>
    for patch in patches key patch.index() {
      if game.stroke is some(stroke) and stroke.patch == patch {
        <Paddle key={stroke.number} stroke={stroke}/>
      }
      if game.kitchen.dough_at(patch) is some(piece) {
        <g class="baking" style.--reach={perspective.scales(patch.row).1}>
          <InLane patch={patch} piece={piece}/>
        </g>
      }
    }
    if @oven.fire_minutes is some(minutes) { <Fire minutes={minutes}/> }
  </svg>
}

view Paints() {
  <defs>
    <pattern id="bricks" width="112" height="44" patternUnits="userSpaceOnUse">
      <rect width="112" height="44" fill="#4a342a"/>
      <path d="M1 1h53v19H1Z" fill="#8d4a32"/>
      <path d="M57 1h53v19H57Z" fill="#7c402d"/>
      <path d="M29 23h53v19H29Z" fill="#985539"/>
      <path d="M85 23h27v19H85ZM0 23h26v19H0Z" fill="#84472f"/>
    </pattern>
    <radialGradient id="soot" cx="0.5" cy="0.1" r="0.6">
      <stop offset="0" stop-color="#120a07" stop-opacity="0.85"/>
      <stop offset="1" stop-color="#120a07" stop-opacity="0.15"/>
    </radialGradient>
    <radialGradient id="glow">
      <stop offset="0" stop-color="#ffb347" stop-opacity="0.75"/>
      <stop offset="1" stop-color="#ff6a1a" stop-opacity="0"/>
    </radialGradient>
    <radialGradient id="chill">
      <stop offset="0.4" stop-color="#22303f" stop-opacity="0.75"/>
      <stop offset="1" stop-color="#22303f" stop-opacity="0"/>
    </radialGradient>
  </defs>
}

// Courses of brick, from the mouth to the back wall, which glow less as the oven falls.
view Vault(degrees: Int) {
  brick = looks.brick_color(degrees)

  <g class="vault" fill="rgb({brick.red} {brick.green} {brick.blue})">
    for course in 0..6 {
      depth = F64(course) / 5.0
      foot = perspective.point(0.0, 1.115 - 0.53 * depth)
      (reach, rise) = (320.0 - foot.x, 190.0 - 120.0 * depth)
      outline =
        "M{foot.x} {foot.y}v{-165.0 + 150.0 * depth}a{reach} {rise} 0 0 1 {2.0 * reach} 0V{foot.y}"
      <path d={outline}/>
      <path class="course" d={outline} fill-opacity={0.72 - 0.07 * F64(course)}/>
      <path class="joints" d={outline} stroke-dasharray="1.5 {34 - 3 * course}"/>
    }
  </g>
  <ellipse
    cx="320"
    cy="190"
    rx="210"
    ry="105"
    fill="url(#glow)"
    opacity={max(F64(degrees - 130) / 150.0, 0.0)}
  />
}

view Tile(patch: Patch, oven: Oven) {
  (far, middle, near) = perspective.scales(patch.row)
  brick = looks.brick_color(oven.degrees_at(patch))
  center = perspective.center(patch, middle)

  <path
    class="tile"
    d={perspective.strip(F64(patch.lane), F64(patch.lane + 1), far, near)}
    fill="rgb({brick.red} {brick.green} {brick.blue})"
  />
  <ellipse
    class="chill"
    cx={center.x}
    cy={center.y}
    rx={66.0 * middle}
    ry={40.0 * middle}
    fill="url(#chill)"
    opacity={F64(oven.chill_at(patch)) / F64(deepest_chill_degrees)}
  />
}

view Arch() {
  <path class="arch-mortar" d={mouth}/>
  <path class="arch-stones" d={mouth}/>
  <rect y="414" width="640" height="26" fill="#6f6258"/>
  <rect y="414" width="640" height="5" fill="#97887a"/>
}

view InLane(patch: Patch, piece: Dough) {
  spot = perspective.center(patch, 1.0)

  <g transform="translate({spot.x} {spot.y + 6.0})"><Bread piece={piece}/></g>
}

view Paddle(stroke: Stroke) {
  across = F64(stroke.patch.lane) + 0.5

  <g style.--reach={perspective.scales(stroke.patch.row).1}>
    <g class="paddle">
      <path d={perspective.strip(across - 0.04, across + 0.04, 1.05, 2.2)}/>
      <path d={perspective.strip(across - 0.38, across + 0.38, 0.95, 1.06)}/>
    </g>
    if stroke.drawn_out is some(piece) {
      <g class="leaving"><InLane patch={stroke.patch} piece={piece}/></g>
    }
  </g>
}

view Fire(minutes: Int) {
  <g class="fire" style.--blaze={0.45 + F64(min(minutes, 6)) * 0.092}>
    <ellipse cx="320" cy="260" rx="300" ry="190" fill="url(#glow)"/>
    for i, x in [205, 435, 255, 385, 320] key i {
      <g transform="translate({x} 335) scale({0.9 + F64(i) * 0.2})">
        <g class="flame" style.animation-delay="{-i * 230}ms">
          <path
            d="M0 0C-52 0 -44 -52 -20 -78C-18 -60 -10 -58 -8 -66C-14 -98 -4 -122 10 -142C10 -104 44 -84 42 -38C40 -10 24 0 0 0Z"
            fill="#f2641d"
          />
          <path
            d="M0 0C-30 0 -28 -32 -12 -50C-8 -40 2 -58 4 -88C16 -62 28 -48 26 -26C24 -8 14 0 0 0Z"
            fill="#ffb02e"
          />
          <path d="M0 0C-16 0 -14 -20 0 -42C14 -22 16 0 0 0Z" fill="#fff0b0"/>
        </g>
      </g>
    }
    <path class="logs" d="M185 345L350 322M290 322L455 346M235 356H405"/>
  </g>
}
