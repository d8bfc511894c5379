// The villagers' faces, which sour as their time runs out.
import ../rules/crowd { Folk }
import ../rules/order { Customer }

data Look { skin: Literal, hair: Literal, coat: Literal, hat_color: Literal, hat: Literal }

const bonnet = "M9 26C5 2 43 2 39 26C36 11 12 11 9 26Z"
const wide_hat = "M3 16Q24 9 45 16Q24 20 3 16ZM14 14C14 2 34 2 34 14Z"
const top_hat = "M9 13h30v3H9ZM15 14V1h18v13Z"
const cap = "M12 17C12 4 36 4 36 15L43 18Z"
const bow = "M24 9L14 3v11ZM24 9L34 3v11Z"
const topknot = "M18 8a6 6 0 1 1 12 0a6 5 0 1 1 -12 0Z"

fn look(skin: Literal, hair: Literal, coat: Literal, hat_color: Literal, hat: Literal) -> Look {
  Look { skin, hair, coat, hat_color, hat }
}

table look_of(customer: Customer) -> Look {
  :odile   => look("#efcfb4", "#d8d4cf", "#4b3b58", "#2f2838", bonnet)
  :anselm  => look("#e8bb9a", "#9b9188", "#2b2b30", "#2b2b30", wide_hat)
  :margot  => look("#f3c7a5", "#b24a22", "#3f7a56", "#b24a22", topknot)
  :bastien => look("#a96f48", "#211713", "#6b4a2f", "#8c2f24", cap)
  :perrin  => look("#d9a57e", "#5b4636", "#35506e", "#4a4038", wide_hat)
  :lucie   => look("#f6d5ba", "#e0b04a", "#d9667c", "#c8354c", bow)
  :gaspard => look("#eab99b", "#bdb6ad", "#7b2231", "#24202a", top_hat)
  :colette => look("#8a5636", "#1d1512", "#2f5e9e", "#2f5e9e", cap)
  :remy    => look("#dfa67c", "#6e4423", "#6f7d3c", "#c9a551", wide_hat)
  :yasmine => look("#c48c62", "#2a1a14", "#c9822b", "#2d8585", bonnet)
}

table look_of_folk(folk: Folk) -> Look {
  :field_hands     => look("#dfa67c", "#6e4423", "#8a9a4b", "#d9b65c", wide_hat)
  :neighbors       => look("#f3c7a5", "#7a4a2a", "#b5654f", "#e9dcc3", bonnet)
  :schoolchildren  => look("#c48c62", "#2a1a14", "#4f86c6", "#c8354c", cap)
  :coach_travelers => look("#eab99b", "#5b4636", "#8a5fa3", "#4a4452", top_hat)
  :carters         => look("#a96f48", "#211713", "#a9793f", "#5d7480", cap)
}

pub view Portrait(customer: Customer, is_worried: Bool) {
  face = look_of(customer)

  <svg viewBox="0 0 48 48" width="44" height="44" aria-hidden="true">
    <circle cx="24" cy="26" r="22" fill="#e4cfa8"/>
    <path d="M9 42C12 33 36 33 39 42A22 22 0 0 1 9 42Z" fill={face.coat}/>
    <Head face={face} is_worried={is_worried}/>
  </svg>
}

// A passer-by, from head to foot.
pub view Figure(folk: Folk, is_let_down: Bool) {
  face = look_of_folk(folk)

  <svg
    viewBox="0 0 48 78"
    height={if folk == :schoolchildren { 48 } else { 58 }}
    aria-hidden="true"
  >
    <path
      d="M20 62L16 76h-3M28 62l4 14h4"
      fill="none"
      stroke="#8d7b6a"
      stroke-width="4"
      stroke-linecap="round"
    />
    <path d="M10 65C10 24 38 24 38 65Z" fill={face.coat}/>
    <Head face={face} is_worried={is_let_down}/>
  </svg>
}

view Head(face: Look, is_worried: Bool) {
  <circle cx="24" cy="21" r="13" fill={face.hair}/>
  <ellipse cx="24" cy="25" rx="11" ry="11.5" fill={face.skin}/>
  <path d={face.hat} fill={face.hat_color}/>
  <g fill="none" stroke="#38261a" stroke-linecap="round">
    <path d="M20 24h0M28 24h0" stroke-width="2.6"/>
    <path d={if is_worried { "M20 31q4 -3 8 0" } else { "M20 29q4 4 8 0" }} stroke-width="1.4"/>
  </g>
}
