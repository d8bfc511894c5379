// The oven's floor is a grid of patches. The paddle goes straight in along a lane, from the door.
import json { Json }

pub const lane_count = 4
pub const patch_count = 12

pub type Lane = Int where 0 <= it < lane_count

// The draught from the door takes this many degrees off each row.
pub table Row | depth: Int | draught: Int {
  front       | 0          | 8
  middle      | 1          | 4
  back        | 2          | 0
}

pub data Patch { lane: Lane, row: Row }
pub Patch is Json

// Back to front, and then by lane. The page paints them in this order, so that near ones cover far
// ones. Bread comes out the other way, from the front.
pub const patches: List<Patch> = list_patches()

fn list_patches() -> List<Patch> {
  var found = List<Patch>()
  for row in Row.all.reversed() {
    for lane in 0..lane_count { found.push(Patch { lane, row }) }
  }

  found
}

pub fn Patch.index(self) -> Int { @row.depth * lane_count + @lane }

// So a loaf can't chill any patch but its own.
pub proof fn no_two_patches_share_an_index(a: Patch, b: Patch) {
  claim 0 <= a.index() < patch_count
  claim (a.index() == b.index()) == (a == b)
}

pub fn Patch.is_in_front_of(self, other: Patch) -> Bool {
  @lane == other.lane and @row.depth < other.row.depth
}
