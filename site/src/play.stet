// The game in progress, and all that a player can do to it.
import ./rules/night { Night }
import ./rules/orchard { Kind }

pub var kind = Kind.crabapple
pub var night = Night(Kind.crabapple.grow())

pub fn start(next: Kind) {
  @kind = next
  @night = Night(next.grow())
}
