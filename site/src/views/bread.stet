// One piece of dough or bread. It's about 100 wide, and stands on the origin.
import ../rules/dough { Dough }
import ./looks

// The gradients that every piece shares. The page draws this once.
pub view BreadPaints() {
  <svg class="paints" aria-hidden="true">
    <radialGradient id="roundness" cx="0.4" cy="0.22" r="0.85">
      <stop offset="0" stop-color="#fff6dd" stop-opacity="0.4"/>
      <stop offset="0.45" stop-color="#fff6dd" stop-opacity="0"/>
      <stop offset="0.6" stop-color="#3c1500" stop-opacity="0.05"/>
      <stop offset="1" stop-color="#3c1500" stop-opacity="0.5"/>
    </radialGradient>
  </svg>
}

pub view Bread(piece: Dough) {
  crust = looks.crust_color(piece)

  <g
    class="bread"
    fill="rgb({crust.red} {crust.green} {crust.blue})"
    transform="scale({looks.width(piece).to_fixed(2)} {looks.height(piece).to_fixed(2)})"
  >
    // Scores gape as the dough springs, and scorch along with the crust.
    opening = 1.2 + 3.4 * looks.spring(piece)
    freshness = (1.0 - F64(piece.color_percent() - 70) / 50.0).clamp(0.15, 0.9)
    match piece.recipe {
      :baguette => <Baguette opening={opening} freshness={freshness}/>
      :loaf => <Loaf opening={opening} freshness={freshness}/>
      :bun => <Bun freshness={freshness}/>
      :custard => <Custard color={piece.color_percent()}/>
    }
  </g>
}

// The same, as a picture that can stand in a line of HTML.
pub view BreadPicture(piece: Dough) {
  <svg class="picture" viewBox="-60 -58 120 70" aria-hidden="true"><Bread piece={piece}/></svg>
}

view Body(outline: Str) {
  <path d={outline}/>
  <path d={outline} fill="url(#roundness)"/>
}

view Baguette(opening: F64, freshness: F64) {
  <g transform="rotate(-9)">
    <ellipse class="shadow" cy="1" rx="53" ry="5"/>
    <Body outline="M-54 -7C-54 -17 -38 -21 0 -21S54 -17 54 -7C54 0 38 2 0 2S-54 0 -54 -7Z"/>
    for x in [-38, -19, 0, 19] {
      <path class="score" d="M{x} -9q8 -7 19 -7" stroke-width={opening} opacity={freshness}/>
    }
  </g>
}

view Loaf(opening: F64, freshness: F64) {
  <ellipse class="shadow" cy="2" rx="43" ry="7"/>
  <Body outline="M-41 -7C-43 -29 -22 -40 0 -40S43 -29 41 -7C39 3 20 6 0 6S-39 3 -41 -7Z"/>
  <path
    class="score"
    d="M-25 -27Q4 -36 25 -13M25 -27Q-4 -36 -25 -13"
    stroke-width={opening * 1.2}
    opacity={freshness}
  />
  <path
    class="flour"
    d="M-7 -15h0M0 -19h0M6 -13h0M-1 -9h0M-30 -19h0M31 -19h0M0 -36h0M13 -7h0M-14 -7h0"
  />
}

view Bun(freshness: F64) {
  <ellipse class="shadow" cy="2" rx="30" ry="6"/>
  <Body outline="M-28 -6C-30 -20 -16 -28 0 -28S30 -20 28 -6C26 3 13 5 0 5S-26 3 -28 -6Z"/>
  <circle cy="-29" r="10"/>
  <circle cy="-29" r="10" fill="url(#roundness)"/>
  <path
    class="sugar"
    d="M-18 -14h1M-9 -10h1M3 -13h1M15 -17h1M12 -7h1M-14 -20h1M-2 -33h1"
    opacity={freshness}
  />
}

view Custard(color: Int) {
  <ellipse class="shadow" cy="2" rx="29" ry="6"/>
  <Body outline="M-34 -19L-25 1Q0 9 25 1L34 -19Z"/>
  <path class="flutes" d="M-24 -11l4 12M-12 -8l2 12M0 -7v12M12 -8l-2 12M24 -11l-4 12"/>
  <ellipse cy="-19" rx="35" ry="13"/>
  <ellipse cy="-19" rx="29" ry="9.5" fill="#ffe07a"/>
  <ellipse cy="-19" rx="29" ry="9.5" opacity={(F64(color) / 110.0).clamp(0.0, 1.0)}/>
  <path
    class="blisters"
    d="M-15 -20h5M3 -23h6M9 -16h6M-5 -15h1"
    opacity={(F64(color - 15) / 70.0).clamp(0.0, 1.0)}
  />
}
