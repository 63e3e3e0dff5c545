// How shared reciprocal neighbors is saved, and checked when it's read.

part of shared_reciprocal

// The parts of a SharedReciprocal, as they're saved. Nothing is known about them.
pub data Saved { neighborhood: Size, radii: List<F64>, circles: List<List<Int>> }

pub SharedReciprocal is Json, Bytes

// Testing the claims as they're written would search a whole circle for each of its members.
pub SharedReciprocal is StandIn {
  fn stand_in(self) -> Saved {
    Saved { neighborhood: @neighborhood, radii: @radii, circles: @circles }
  }

  rejection = "must have a finite radius and a circle of reciprocal neighbors for each item"

  fn from_stand_in(take saved: Saved) -> SharedReciprocal? {
    Saved { neighborhood, radii, circles } = take saved
    if not (1 <= neighborhood < circles.size) or radii.size != circles.size { return none }
    if not radii.all(radius => radius.is_finite()) { return none }

    sets = circles.map(circle => Set.of(circle))
    for item, circle in circles {
      if circle.size > neighborhood + 1 or circle.size != sets[item].size { return none }
      if not sets[item].has(item) { return none }
      if not circle.all(member => 0 <= member < sets.size and sets[member].has(item)) {
        return none
      }
    }

    SharedReciprocal { neighborhood, radii, circles }
  }
}

// The reader refuses nothing that could have been saved.
pub proof fn comes_back_from_its_stand_in(model: SharedReciprocal) {
  claim identical(SharedReciprocal.from_stand_in(model.stand_in()), some(model))
}
