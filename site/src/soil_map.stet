// Drawings of what's under a field.
import ../../share/plan { SoilBonus, Tonnes }

// The size of the bonus that's furthest from zero, which gets the deepest shade.
pub fn widest(soil: [SoilBonus]) -> Tonnes { soil.map(bonus => bonus.abs()).max() else 0.0 }

pub view SoilShade(bonus: Tonnes, widest: Tonnes) {
  if bonus != 0 {
    <span class="shade" class.rich={bonus > 0} style.opacity={F64(bonus.abs()) / F64(widest)}></span>
  }
}
