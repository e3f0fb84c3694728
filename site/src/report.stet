// What came of the last thing that a person drew, and the words for it.
import ./design { Design }
import ./seam { Collision, TooFar }
import ./splice { Miss, splice }
import ./theorems { area_is_only_traded, more_area_is_no_less_share }
import ./tiling { Role, Tiling }
import ./vector { Vector }

pub type Report =
  | traded(gainer: Role, share: Int, before: Tiling)
  | missed(miss: Miss, stroke: List<Vector>)
  | collided(Collision)
  | overreached

pub fn trade(before: Tiling, after: Tiling) -> Report {
  require before.floor == after.floor

  // The creature that's named did gain, and the figure is both its gain and its partner's loss.
  claim result is :traded(gainer, share, _)
    and after.double_area(gainer) >= before.double_area(gainer)
    and share >= 0
    and share == after.share(gainer) - before.share(gainer)
    and share == before.share(gainer.partner()) - after.share(gainer.partner())

  proof area_is_only_traded(before, after)
  proof more_area_is_no_less_share(before, after)
  gainer: Role = if after.double_area(:first) >= before.double_area(:first) {
    :first
  } else {
    :second
  }

  :traded(gainer, after.share(gainer) - before.share(gainer), before)
}

// What a stroke would do: the tiling that it would make, if it's taken, and what to say about it.
pub fn try_stroke(tiling: Tiling, stroke: [Vector], reach: F64) -> (Tiling?, Report) {
  after = splice(tiling, stroke, reach) catch refusal {
    match refusal {
      Miss(miss) => return (none, :missed(miss, stroke))
      Collision(collision) => return (none, :collided(collision))
      TooFar(_) => return (none, :overreached)
    }
  }

  (after, trade(tiling, after))
}

pub fn Report.is_refusal(self) -> Bool { self is not :traded(_, _, _) }

pub fn Report.words(self, design: Design) -> Text {
  match self {
    :traded(_, 0, _) => "The edge has changed, and each creature has about the area that it had."
    :traded(gainer, share, _) => "{design.name(gainer)} gained {percent(share)} of the page, and {design.name(gainer.partner())} gave up exactly that."
    :missed(miss, _) => advice(miss)
    :collided(collision) if collision.places.is_empty() =>
      "Refused: that would turn {design.name(collision.role)} inside out."
    :collided(collision) =>
      "Refused: {design.name(collision.role)}’s outline would cross itself where it’s ringed."
    :overreached => "Refused: a creature can’t reach more than about 30 tiles."
  }
}

// The words for a stroke that hasn't been let go yet.
pub fn Report.forecast(self) -> Str {
  match self {
    :traded(_, _, _) => "Let go to splice it in."
    :missed(:starts_off_edge, _) => advice(:starts_off_edge)
    :missed(:undoes_itself, _) => advice(:undoes_itself)
    :missed(_, _) => "Bring it back to the edge where you began."
    :collided(_) => "That would make an outline cross itself."
    :overreached => "That would reach too far."
  }
}

table advice(miss: Miss) -> Str {
  :too_short            => "Hold the button down and draw: out from an edge, and back to it."
  :starts_off_edge      => "That didn’t start on an edge. Begin on the line between two creatures."
  :ends_off_edge        => "That didn’t come back. Finish on the edge where you began."
  :ends_on_another_edge => "That ended on another edge. To go round a corner, draw through its pin."
  :undoes_itself        => "That went over two copies of one edge, and gave it two shapes. Draw just one."
}

// `share` is in tenths of a percent.
pub fn percent(share: Int) -> Text { "{share / 10}.{share % 10}%" }

expect [0, 7, 90, 535, 1000].map(percent) == ["0.0%", "0.7%", "9.0%", "53.5%", "100.0%"]
