// How pans come out of the dresser and go into it. dresser.stet says when they may.
part of water

const spares_of_each_kind = 4

pub fn Water.count_inside(self, kind: Kind) -> Int { @spares[Int(kind)] }

// Returns the pan that comes out, which is empty. A spare joins the pans when it's first used.
pub fn Water.take_out(edit self, kind: Kind, at: Cell) -> Size {
  require @count_inside(kind) > 0

  @spares[Int(kind)] -= 1
  @pans.push(Pan(@pans.size, kind, at))
  @pans.size - 1
}
