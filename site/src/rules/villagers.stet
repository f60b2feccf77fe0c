// Each street has a villager, who strolls by day and may move a pan at dusk. So the music goes on
// when the ice shades an eave, and takes up the new icicles that it feeds.
import random { Rng }
import ./land { Cell }
import ./pans { Pan }
import ./village { Ledge, Village, pan_room }
import ./water { Water }

pub const height = 11

// How often a villager moves a pan that's playing well enough where it is.
const whim = 0.12

pub type Errand = stroll(to: Int) | fetch(pan: Size, to: Int) | carry(pan: Size, to: Int)

pub type Villager { pub readonly street: Ledge, pub readonly x: Int, pub readonly errand: Errand }

pub fn Villager.new(street: Ledge) -> Villager {
  x = (street.left + street.right) / 2
  Villager { street, x, errand: :stroll(x) }
}

pub spec fn Villager.wants(self, pan: Size) -> Bool {
  @errand is :fetch(wanted, _) | :carry(wanted, _) and wanted == pan
}

// `drips` has the places where the promising drips land, and `reserved` the pans that the visitor
// holds, has put somewhere or has put away, which are left alone.
pub fn Villager.plan(edit self, pans: [Pan], reserved: Set<Size>, drips: [Cell], edit rng: Rng) {
  claim every pan in reserved {
    if @wants(pan) { (old self).wants(pan) }
  }

  if @errand is not :stroll(_) { return }
  ours = pans.filter(pan => @street.has(pan.at) and not reserved.has(pan.id))
  local_drips = drips.filter(drip => @street.has(drip))
  wasted = local_drips.filter(drip => pans.all(pan => pan.at.steps_to(drip) >= pan_room))
  silent = ours.filter(pan => local_drips.all(drip => drip.steps_to(pan.at) > pan.kind.radius))

  pan = rng.choice(if silent.is_empty() and rng.chance(whim) { ours } else { silent }) else return
  drip = rng.choice(wasted) else return
  @errand = :fetch(pan.id, drip.x)
}

pub fn Villager.give_up(edit self, taken: Size) {
  if @errand is :fetch(pan, _) | :carry(pan, _) and pan == taken { @errand = :stroll(@x) }
}

pub fn Villager.step(edit self, tick: Int, village: Village, edit water: Water, edit rng: Rng) {
  claim water.has_same_notes_as(old water)
  claim every pan: Size {
    if @wants(pan) { (old self).wants(pan) }
  }

  claim every id, pan in old water.pans { (old self).wants(id) or water.pans[id].at == pan.at }

  match copy @errand {
    :stroll(to) => if tick % 8 == 0 and @walk_to(to) and rng.chance(0.03) {
      @errand = :stroll(@street.spot(@x + rng.between(-40, 40)).x)
    }
    :fetch(pan, to) => if tick % 2 == 0 and @walk_to(water.pans[pan].at.x) {
      @errand = :carry(pan, to)
    }
    :carry(pan, to) => if tick % 2 == 0 { @carry(pan, to, village, edit water) }
  }
}

fn Villager.carry(edit self, pan: Size, to: Int, village: Village, edit water: Water) {
  has_arrived = @walk_to(to)
  water.move_pan(pan, Cell.near(@x, @street.y - height))
  if has_arrived {
    water.stand_pan(pan, village)
    @errand = :stroll(@street.spot(@x + 14).x)
  }
}

// Takes a step, and returns whether that reached column x.
fn Villager.walk_to(edit self, x: Int) -> Bool {
  @x += (x - @x).clamp(-1, 1)
  @x == x
}
