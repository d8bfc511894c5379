// The reasons why a move can't be made, each with what the baker is told.
pub table Refusal | message: Str {
  shelves_full    | "Both shelves are full. Bake a tray, or give one to the hens."
  shelf_full      | "There's no room on the other shelf."
  no_tray         | "Pick a tray from the shelves first."
  blocked         | "The paddle can't reach through another loaf."
  patch_taken     | "Something is already baking there."
  patch_empty     | "There's nothing there to take out."
  too_wet         | "It hasn't set yet, and the paddle would tear it."
  firing          | "Nothing bakes during a firing. Rake out the fire first."
  not_empty       | "Empty the oven before you light a fire in it."
  full_heat       | "The oven is as hot as it gets."
  no_fire         | "There's no fire to rake out."
  not_on_show     | "That isn't in the window any more."
  not_waiting     | "That customer isn't waiting."
  too_few         | "The window doesn't have enough that meet this order."
  closed          | "The shop has closed for the day."
}
