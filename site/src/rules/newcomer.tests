// A player who does just what Old Marthe says, and holds each piece of advice to her slow model.
import ./advice { Advice, advise }
import ./advice_model { check, ready_order, trays }
import ./bakery { Bakery, Move }
import ./floor { patches }

pub fn obey(edit bakery: Bakery, minutes: Int) {
  for _ in 0..minutes {
    var fire_moves = List<Move>()
    while not bakery.is_closed() {
      advice = advise(bakery)
      check(bakery, advice)
      move = move_for(bakery, advice) else break
      bakery.play(move)

      // She doesn't undo a fire, or its raking, in the same minute. Only new dough can make a fire
      // worth lighting again.
      if move is :mix(_) { fire_moves.retain(made => made != :rake_out) }
      if move is :light_fire | :rake_out { fire_moves.push(move) }
      expect fire_moves.size <= 1
    }

    bakery.pass_minute()
  }
}

fn move_for(bakery: Bakery, advice: Advice) -> Move? {
  kitchen = bakery.kitchen
  in_reach = patches.filter(patch => kitchen.can_reach(patch))
  match advice {
    :take_out(recipe) => :unload(
      try in_reach
        .filter(patch => kitchen.dough_at(patch)?.recipe == recipe)
        .max_by(patch => kitchen.dough_at(patch)?.bake else 0)
    )
    :serve(customer, _) => :serve(try ready_order(bakery, customer))
    :load(recipe, patch) => {
      ripe = trays(bakery, :warm, recipe, :ripe) + trays(bakery, :cool, recipe, :ripe)
      :load(ripe[0], patch)
    }
    :mix(recipe) => :mix(recipe)
    :chill(recipe) => :shift(trays(bakery, :warm, recipe, :ripe)[0])
    :warm_up(recipe) => :shift(trays(bakery, :cool, recipe, :young)[0])
    :feed_hens(shelf, recipe) => :discard_tray(trays(bakery, shelf, recipe, :overblown)[0])
    :refire(_) => :light_fire
    :rake_out(_) => :rake_out
    :stuck(_) | :no_room(_) | :let_burn | :wait_for(_) | :wait => none
  }
}
