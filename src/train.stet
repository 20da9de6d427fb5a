// A train standing on a track, and the ways in which it can move.
import ./coach { Coach, is_flip }

pub table Heading | arrow: u8 {
  left            | '<'
  right           | '>'
}

pub data Train {
  coaches: List<Coach>,  // from left to right, whichever way it's heading
  heading: Heading,
  left: Int = 0,  // the first column of the leftmost coach
}

// The first column of the coach at this position.
pub fn Train.left_of(self, at: Size) -> Int {
  require at <= @coaches.size

  @left + @coaches[..at].sum(coach => Int(coach.length))
}

pub fn Train.length(self) -> Int { @coaches.sum(coach => Int(coach.length)) }

// The column just ahead of the first coach, where the train's arrow is drawn.
pub fn Train.nose(self) -> Int {
  match @heading {
    :left => @left - 1
    :right => @left + @length()
  }
}

pub spec fn is_flipped_row(a: [Coach], b: [Coach]) -> Bool {
  a.size == b.size and every at in 0..a.size { is_flip(a[at], b[a.size - 1 - at]) }
}

// The coaches as they appear at a platform that the train enters with this heading.
fn Train.coaches_facing(self, heading: Heading) -> List<Coach> {
  claim if heading == @heading { result == @coaches } else { is_flipped_row(@coaches, result) }

  if heading == @heading { @coaches } else { @coaches.reversed().map(coach => coach.flipped()) }
}

// Runs on to another platform, with the same coach in front, and stops at the mark.
pub fn Train.stopped_at(self, mark: Int, heading: Heading) -> Train {
  claim result.heading == heading
  claim match heading {
    :left => result.left_of(0) == mark + 1
    :right => result.left_of(result.coaches.size) == mark
  }

  claim if heading == @heading {
    result.coaches == @coaches
  } else {
    is_flipped_row(@coaches, result.coaches)
  }

  var train = Train { coaches: @coaches_facing(heading), heading }
  train.left = mark - train.nose()
  train
}

// The driver changes ends. Nothing moves at this platform, and the flip shows at the next.
pub fn Train.reversed(self) -> Train {
  claim result.coaches == @coaches and result.left == @left and result.heading != @heading

  Train { ..self, heading: if @heading == :left { :right } else { :left } }
}

pub proof fn reversing_flips_the_train(train: Train, mark: Int, heading: Heading) {
  claim is_flipped_row(
    train.stopped_at(mark, heading).coaches,
    train.reversed().stopped_at(mark, heading).coaches,
  )
}
