// Old Marthe, who ran the oven before you and can't keep quiet about it.
import ../game
import ../rules/advice { Advice, advise }
import ../rules/days { clock_time }
import ../rules/floor { Patch }
import ./words

pub view OldBaker() {
  <p class="advice"><strong>"Old Marthe"</strong> <span>{remark()}</span></p>
}

fn remark() -> Text {
  if game.shop.is_closed() { return "That's the day done. Sweep the floor." }
  advice = advise(game.shop)
  if advice is :wait | :wait_for(_) | :let_burn and not game.is_running {
    return if game.kitchen.minute == 0 {
      "Now open the shop, and watch those crusts."
    } else {
      "Nothing moves until you carry on."
    }
  }

  sentence(advice)
}

fn sentence(advice: Advice) -> Text {
  match advice {
    :take_out(recipe) => "There's a {recipe.name} done. Click it to draw it out."
    :stuck(recipe) => "There's a {recipe.name} done, and it's stuck behind something."
    :serve(customer, has_tip) if has_tip =>
      "Serve {customer.title}. There's a tip in it while it's warm."
    :serve(customer, _) => "Serve {customer.title}."
    :rake_out(recipe) => "That's heat enough for {recipe.plural()}. Rake it out."
    :chill(recipe) => "Move those {recipe.plural()} to the cool shelf before they overblow."
    :load(recipe, patch)
      if game.held_dough is some(held) and held.recipe == recipe and held.ripeness() == :ripe =>
        "Click {spot(patch)}, to slide in a {recipe.name}."
    :load(recipe, patch) =>
      "The heat is right for {recipe.plural()} at {spot(patch)}. Pick up a tray that's ready."
    :mix(recipe) if recipe.has_yeast() => "Mix {recipe.plural()} now. They need time to rise."
    :mix(recipe) => "Mix {recipe.plural()}. They can go in as soon as the oven is gentle."
    :warm_up(recipe) => "Move the unripe {recipe.plural()} to the warm shelf. They're needed."
    :feed_hens(shelf, recipe) =>
      "Give the overblown {recipe.plural()} on the {shelf.name} shelf to the hens."
    :refire(recipe) => "The oven has fallen too far for {recipe.plural()}. Refire it."
    :no_room(recipe) => "There's no room to mix {recipe.plural()}. Both shelves are full."
    :let_burn => "Nothing bakes while it burns, but the dough is still rising."
    :wait_for(folk) => "The {folk.title.lower_ascii()} come by at {clock_time(folk.begins)}, for {folk.recipe.plural()}."
    :wait => "Patience. Hurry the clock if you must."
  }
}

fn spot(patch: Patch) -> Text { words.patch_name(patch).lower_ascii() }
