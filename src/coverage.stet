// Which shelters an area covers, and which it may apply to.
import ./geocodes { leaves_empty, lists, lists_any }
import ./messages { Area, Info }
import ./shelters { Shelter }

pub spec fn reaches(area: Area, shelter: Shelter) -> Bool {
  (any polygon in area.polygons { polygon.covers(shelter.place) })
    or (any circle in area.circles { circle.covers(shelter.place) })
    or (area.polygons.size + area.circles.size == 0 and names(area, shelter))
}

pub spec fn names(area: Area, shelter: Shelter) -> Bool {
  any code in area.geocodes { lists(shelter.codes, code) }
}

// Whether the area has a geocode in a scheme whose cell is empty for the shelter.
pub spec fn might_name(area: Area, shelter: Shelter) -> Bool {
  any code in area.geocodes { leaves_empty(shelter.codes, code.scheme) }
}

// Whether the info covers the shelter, or may apply to it.
pub spec fn may_reach(info: Info, shelter: Shelter) -> Bool {
  any area in info.areas {
    reaches(area, shelter) or names(area, shelter) or might_name(area, shelter)
  }
}

pub fn has_shapes(area: Area) -> Bool { not (area.polygons.is_empty() and area.circles.is_empty()) }

pub fn covers(area: Area, shelter: Shelter) -> Bool {
  claim result == reaches(area, shelter)

  if not has_shapes(area) { return lists_any(shelter.codes, area.geocodes) }
  area.polygons.any(polygon => polygon.covers(shelter.place))
    or area.circles.any(circle => circle.covers(shelter.place))
}

// Whether the area may apply to a shelter that it doesn't cover. One with no shapes covers each
// shelter that it names, so its geocodes needn't be looked up again.
pub fn may_apply(area: Area, shelter: Shelter) -> Bool {
  claim reaches(area, shelter) or result == (names(area, shelter) or might_name(area, shelter))

  if area.geocodes.is_empty() { return false }
  (has_shapes(area) and lists_any(shelter.codes, area.geocodes))
    or shelter.codes.any(cell => cell.is_missing_for(area.geocodes))
}
