// What a change of layout does to those who are already on their way.
part of traffic

// Takes up a new layout. Bookings mean nothing in a junction of another shape, so if the shape has
// changed, they're void. Those who are too far along to stop, or whose way is gone, are lifted out
// and returned.
pub fn Traffic.rebuild(edit self, layout: Layout) -> ignorable List<Traveler> {
  spec is_new_shape = not layout.has_shape_of(old @junction.layout)
  claim identical(@junction.layout, layout) and keeps_clock_and_limit(old @desk, @desk)
  claim if not is_new_shape {
    result.is_empty() and identical(self, Traffic { ..old self, junction: @junction })
  }

  // Everyone who can stay does, as far along as they were, on a new course and with no booking.
  spec staying = (old @travelers).filter(traveler => can_stay(traveler, layout))
  claim if is_new_shape {
    identical(result, (old @travelers).filter(traveler => not can_stay(traveler, layout)))
  }

  claim if is_new_shape {
    @travelers.size == staying.size
      and every i, before in staying { is_unbooked_twin(before, @travelers[i]) }
  }

  claim if is_new_shape {
    every traveler in @travelers {
      identical(traveler.course, Course(@junction, traveler.course.trip))
    }
  }

  // They wait from when they first began to, even if they had a booking, and nobody else is
  // waiting.
  claim if is_new_shape {
    every id: TravelerId {
      @desk.waiting.get(id)
        == if @travelers.any(each => each.id() == id) { (old @desk).place_of(id) } else { none }
    }
  }

  is_same_shape = layout.has_shape_of(@junction.layout)
  @junction = Junction(layout)
  if is_same_shape { return [] }

  var lifted = List<Traveler>()
  for at, traveler in take replace(edit @travelers, []) {
    spec stayed = (old @travelers)[..at].filter(each => can_stay(each, layout))

    invariant @travelers.size == stayed.size
      and every i, before in stayed { is_unbooked_twin(before, @travelers[i]) }
    invariant every moved in @travelers {
      moved.id() < @next_id
        and not moved.is_booked()
        and every later in (old @travelers)[at..] { moved.id() < later.id() }
    }

    match traveler.moved_to(@junction) {
      some(moved) => @travelers.push(moved)
      none => lifted.push(traveler)
    }
  }

  @desk = @desk.without_bookings(@travelers.map(traveler => traveler.id()))
  lifted
}
