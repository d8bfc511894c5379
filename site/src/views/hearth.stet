// The oven, with a button over each patch of its floor, and controls for a batch and the fire.
import icons { Icon }
import ../game
import ../rules/bakery { firewood_cost }
import ../rules/floor { Patch, patches }
import ../rules/forecast
import ./old_baker { OldBaker }
import ./oven_picture { OvenPicture }
import ./perspective
import ./tag { Tag }
import ./words { Label }

pub view Hearth() {
  live is_firing = game.kitchen.oven.is_firing()

  <section class="hearth" aria-label="The oven">
    <div class="oven">
      <OvenPicture/>
      <DrawButton/>
      <p class="thermometer">
        <strong>"{game.kitchen.oven.degrees()}°"</strong>
        <small>
          if @is_firing { "firing" } else { "and falling" }
        </small>
      </p>
      if not @is_firing {
        for patch in patches key patch.index() { <PatchButton patch={patch}/> }
      }
      <button
        class="fire-button"
        class.primary={@is_firing}
        on.click={if is_single(event) { game.tend_fire() }}
      >
        <Icon name={icons.flame}/>
        if @is_firing { "Rake out the fire" } else { "Refire for {words.sous(firewood_cost)}" }
      </button>
    </div>
    <OldBaker/>
  </section>
}

view DrawButton() {
  live has_batch = game.batch_size > 0

  <button
    class="draw-button"
    class.primary={@has_batch}
    disabled={not @has_batch}
    on.click={game.draw_batch()}
  >
    if @has_batch { "Draw out {game.batch_size}" } else { "Nothing to draw" }
  </button>
}

view PatchButton(patch: Patch) {
  live piece = game.kitchen.dough_at(patch)
  live is_blocked = not game.kitchen.can_reach(patch)
  live label = patch_label(patch)

  (far, middle, near) = perspective.scales(patch.row)
  (left, right) =
    (perspective.point(F64(patch.lane), middle).x, perspective.point(F64(patch.lane + 1), middle).x)
  (top, bottom) = (perspective.point(0.0, far).y, perspective.point(0.0, near).y)

  <button
    id="patch-{patch.lane + 1}-{patch.row.name}"
    class="patch plain"
    class.blocked={@is_blocked}
    aria-label={words.patch_name(patch)}
    aria-describedby="on-patch-{patch.index()}"
    style.left="{100.0 * left / perspective.width}%"
    style.width="{100.0 * (right - left) / perspective.width}%"
    style.top="{100.0 * top / perspective.height}%"
    style.height="{100.0 * (bottom - top) / perspective.height}%"
    on.click={if is_single(event) { game.use_paddle(patch) }}
  >
    <span id="on-patch-{patch.index()}" class="contents">
      if @piece is some(baking) {
        <span class="sr-only">{baking.recipe.title}</span>
      } else {
        <span class="degrees">"{game.kitchen.oven.degrees_at(patch)}°"</span>
      }
      if @label is some(label) { <Tag label={label}/> }
      if @is_blocked { <span class="sr-only">"blocked"</span> }
      if @is_blocked and @piece is not none { <span class="lock"><Icon name={icons.lock}/></span> }
    </span>
  </button>
}

// How the piece on a patch is doing, or else how one from the tray in hand would do there.
fn patch_label(patch: Patch) -> Label? {
  if game.kitchen.dough_at(patch) is some(baking) { return words.progress(baking) }
  if not game.kitchen.can_reach(patch) { return none }
  held = try game.held_dough
  match held.ripeness() {
    :young => Label { text: "not risen", tone: :bad }
    :overblown => Label { text: "overblown", tone: :bad }
    :ripe => words.prospect(forecast.outlook(game.kitchen, held.recipe, patch))
  }
}

// The second half of a double click would put dough where a loaf just came out, or rake out a fire
// that was just paid for.
fn is_single(click: PointerEvent) -> Bool { click.click_count < 2 }
