// How to play, with a card for each recipe.
import widgets/shortcuts
import ../game
import ../keys
import ../rules/crowd { minutes_apart }
import ../rules/order { warm_minutes }
import ../rules/passing { fresh_minutes }
import ../rules/recipe { Recipe, band }
import ./bread { BreadPicture }
import ./looks
import ./overlay { OverlayDialog }
import ./words

pub view Help() {
  <OverlayDialog label="How to play" is_broad>
    <div class="help">
      <h2 tabindex="-1" autofocus>"How to play"</h2>
      <ol>
        <li>
          <strong>"Mix "</strong>
          "a tray. It rises fast on the warm shelf and slowly on the cool one, and it never stops."
        </li>
        <li>
          <strong>"Bake "</strong>
          "it when it's ready: click the tray, then the oven floor. Each piece chills its patch and blocks those behind it."
        </li>
        <li>
          <strong>"Draw it out "</strong>
          "with another click, once it's golden or dark. "
          "The button at the oven's top left draws out all that's done and in the paddle's reach."
        </li>
        <li>
          <strong>"Serve "</strong>
          "each order whole, before it's due. Anything sold within {warm_minutes} minutes of the oven earns a tip."
        </li>
        <li>
          <strong>"Bake extra "</strong>
          "for the crowds. They pass {minutes_apart} minutes apart and never wait. "
          "Each buys one piece of their recipe from the window, with no click from you, "
          "if it's fit, under {fresh_minutes} minutes old, and not needed for a waiting order."
        </li>
        <li>
          <strong>"Refire "</strong>
          "the empty oven when it has fallen too far. Nothing bakes until the fire is out."
        </li>
      </ol>
      <div class="recipes">
        for recipe in Recipe.all { <RecipeCard recipe={recipe}/> }
      </div>
      <p>"You can make any move while the clock is paused."</p>
      <shortcuts.Sheet class="keys" commands={keys.commands}/>
      <footer>
        <button class="primary" on.click={game.close_overlay()}>"Back to the oven"</button>
      </footer>
    </div>
  </OverlayDialog>
}

view RecipeCard(recipe: Recipe) {
  <article>
    <div class="sample"><BreadPicture piece={looks.ideal(recipe)}/></div>
    <h3>"{recipe.title}, {words.sous(recipe.price)}"</h3>
    <p>"Oven at {band(recipe).low}–{band(recipe).high}°"</p>
    <p>
      if recipe.has_yeast() {
        "Rises in about {recipe.rising_minutes} min"
      } else {
        "Needs no rise"
      }
    </p>
    <p>"Bakes in about {recipe.baking_minutes} min"</p>
  </article>
}
