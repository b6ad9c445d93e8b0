// Whether an area can be placed on the map. One that can't may reach any shelter.
import ./coverage { has_shapes }
import ./known_codes { KnownCodes }
import ./messages { Area, Info }
import ./polygons { Flaw }

// Why an area may reach any shelter.
pub type UnplacedReason = no_shape | geocodes | no_radius | bad_polygon(Flaw)

spec fn is_area_placed(area: Area, known: KnownCodes) -> Bool {
  area.polygons.size + area.circles.size + area.geocodes.size > 0
    and area.geocodes.all(code => known.has(code))
    and area.circles.all(circle => circle.radius > 0)
    and area.polygons.all(polygon => polygon.flaw is none)
}

pub spec fn is_placed(info: Info, known: KnownCodes) -> Bool {
  info.areas.size > 0 and every area in info.areas { is_area_placed(area, known) }
}

pub fn why_unplaced(area: Area, known: KnownCodes) -> UnplacedReason? {
  claim (result is none) == is_area_placed(area, known)

  has_unknown = area.geocodes.any(code => not known.has(code))
  if not has_shapes(area) and (has_unknown or area.geocodes.is_empty()) { return :no_shape }
  for polygon in area.polygons {
    if polygon.flaw is some(flaw) { return :bad_polygon(flaw) }
  }

  if area.circles.any(circle => circle.radius == 0) { return :no_radius }
  if has_unknown { :geocodes } else { none }
}
