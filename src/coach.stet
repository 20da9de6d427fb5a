// A coach as it's seen from above, with the platform along the top of the picture. All lengths are
// in columns of the editor's drawing.

// What a passenger may look for, and the word that marks it inside a coach.
pub table Offer | mark: Str {
  first         | "1st"
  second        | "2nd"
  bike          | "bike"
}

// The sides of a coach that a door opens on.
pub table Side | symbol: u8 | faces_platform: Bool {
  both         | ':'        | true
  upper        | '\''       | true
  lower        | '.'        | false
}

table opposite(side: Side) -> Side {
  :both  => :both
  :upper => :lower
  :lower => :upper
}

// An offset counts columns from the coach's left end.
pub data Door { offset: Int, side: Side }
pub data Lettering { offset: Int, text: Text }

// Two trains may each have a coach 1, and one train two Locos, so a coach is followed by its id and
// not by its number. `drawn_at` is its position in the drawing, counted from the left.
pub data CoachId { drawn_in: Text, drawn_at: Size, number: Text }

// A length includes the square bracket at each end.
pub type Length = Size where it >= 2

pub data Coach {
  id: CoachId,
  length: Length,
  doors: List<Door>,  // from left to right
  offers: List<Offer> = [],
  destination: Text? = none,  // A vehicle that offers nothing needs none.
  lettering: List<Lettering> = [],
}

// Passengers find their coach by its number, so only vehicles with no offer may share one.
pub fn Coach.could_be_taken_for(self, other: Coach) -> Bool {
  @id.number == other.id.number and not (@offers.is_empty() and other.offers.is_empty())
}

// Each door of one is at the other end, and on the other side, of the other. Nothing else that
// matters to a passenger differs.
pub spec fn is_flip(a: Coach, b: Coach) -> Bool {
  a.id == b.id
    and a.length == b.length
    and a.offers == b.offers
    and a.destination == b.destination
    and a.doors.size == b.doors.size
    and every at in 0..a.doors.size {
      is_across(a.doors[at], b.doors[a.doors.size - 1 - at], a.length)
    }
}

spec fn is_across(a: Door, b: Door, length: Int) -> Bool {
  a.offset + b.offset == length - 1
    and (a.side == :upper) == (b.side == :lower)
    and (a.side == :lower) == (b.side == :upper)
}

// The same coach, the other way round. Its lettering moves with it, and stays readable.
pub fn Coach.flipped(self) -> Coach {
  claim is_flip(self, result)

  Coach {
    ..self,
    doors: @doors.reversed()
      .map(door => Door { offset: @length - 1 - door.offset, side: opposite(door.side) }),
    lettering: @lettering.map(run => Lettering {
      offset: @length - run.offset - run.text.size,
      text: run.text,
    }),
  }
}
