// The mixing bowl and the two shelves.
import icons { Icon }
import ../game
import ../rules/dough { Dough }
import ../rules/recipe { Recipe, tray_size }
import ../rules/shelves { Shelf, Slot }
import ./bread { Bread, BreadPicture }
import ./looks
import ./tag { Tag }
import ./words

// The rise at which a tray's gauge is full.
const gauge_percent = 160

pub view Bench() {
  <div class="bench">
    <section>
      <h2>"Mix a tray of {tray_size}"</h2>
      <div class="recipes">
        for recipe in Recipe.all { <MixButton recipe={recipe}/> }
      </div>
    </section>
    for shelf in Shelf.all { <Rack shelf={shelf}/> }
  </div>
}

view MixButton(recipe: Recipe) {
  <button class="recipe plain" aria-label="Mix {recipe.plural()}" on.click={game.mix(recipe)}>
    <BreadPicture piece={looks.ideal(recipe)}/>
    <strong>{recipe.title}</strong>
    <small>{words.sous(recipe.tray_cost)}</small>
  </button>
}

view Rack(shelf: Shelf) {
  <section class="shelf {shelf.name}" tabindex="-1">
    <h2>
      if shelf == :warm { "Warm shelf" } else { "Cool shelf" }
      <small>
        "{shelf.degrees(game.kitchen.oven)}°, "
        if shelf == :warm { "rises fast" } else { "rises slowly" }
      </small>
    </h2>
    <ul>
      for slot in shelf.slots() key slot.position {
        <li>
          tray = game.kitchen.tray_at(slot)
          if tray.first() is some(piece) { <Tray slot={slot} piece={piece} count={tray.size}/> }
        </li>
      }
    </ul>
  </section>
}

view Tray(slot: Slot, piece: Dough, count: Int) {
  name = "{slot.shelf.name} tray {slot.position + 1}"

  <button
    id="tray-{slot.shelf.name}-{slot.position + 1}"
    class="tray plain"
    aria-pressed={game.held == slot}
    on.click={game.hold(slot)}
  >
    <svg viewBox="-85 -62 170 92" aria-hidden="true">
      <path class="pan" d="M-66 -32H66L82 22H-82Z"/>
      for i, (x, y) in [(0, -16), (-36, 11), (36, 11)][..count] key i {
        <g transform="translate({x} {y}) scale(0.72)"><Bread piece={piece}/></g>
      }
    </svg>
    <span class="contents">{piece.recipe.counted(count)}</span>
    <RiseGauge piece={piece}/>
    <Tag label={words.readiness(piece, slot.shelf.degrees(game.kitchen.oven))}/>
  </button>
  <div class="tray-actions">
    <button
      class="ghost small shift"
      aria-label="Move {name} to the {slot.shelf.other().name} shelf"
      on.click={game.shift(slot)}
    >
      if slot.shelf == :warm {
        <Icon name={icons.arrow_down}/>"Cool"
      } else {
        <Icon name={icons.arrow_up}/>"Warm"
      }
    </button>
    <button
      class="ghost small"
      aria-label="Give {name} to the hens"
      data-tip="Give it to the hens"
      on.click={game.discard_tray(slot)}
    >
      <Icon name={icons.bird}/>
    </button>
  </div>
}

// The marked part of the gauge is where the dough is ripe.
view RiseGauge(piece: Dough) {
  <svg
    class="gauge"
    class.unused={not piece.recipe.has_yeast()}
    viewBox="0 0 {gauge_percent} 12"
    aria-hidden="true"
  >
    <rect width={gauge_percent} height="12" rx="6" fill="#0007"/>
    <rect class="ripe" x={dough.ripe_from} width={dough.ripe_until - dough.ripe_from} height="12"/>
    <rect class="rise" y="3" width={min(piece.rise_percent(), gauge_percent)} height="6" rx="3"/>
  </svg>
}
