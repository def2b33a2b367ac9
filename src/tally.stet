// What a stretch of a machine's logs says of its panels. Only the last word on each panel counts,
// so reading the same stretch again changes nothing.
import ./garments { Garments }
import ./panel_log { Garment }

// `made` are the panels that it leaves finished. Any other in `lost` was started again or spoiled.
pub data Tally { started: Garments, lost: Garments, made: Garments }

pub fn Tally.new() -> Tally {
  Tally { started: Garments.new(), lost: Garments.new(), made: Garments.new() }
}

// Keeps which garments were started, and says nothing of any panel.
pub fn Tally.starts_only(self) -> Tally {
  claim every garment: Garment {
    every existed: Bool { result.leaves(garment, existed) == existed }
  }

  Tally { ..Tally.new(), started: copy @started }
}

// Whether a panel exists after the stretch.
pub spec fn Tally.leaves(self, garment: Garment, existed: Bool) -> Bool {
  @made.has(garment) or (existed and not @lost.has(garment))
}

// Returns the panels that exist after the stretch, given those that did before it.
pub fn Tally.apply(self, existing: Garments) -> Garments {
  claim every garment: Garment {
    result.has(garment) == @leaves(garment, existing.has(garment))
  }

  existing.without(@lost).union(@made)
}

pub fn Tally.followed_by(self, later: Tally) -> Tally {
  claim every garment: Garment {
    every existed: Bool {
      result.leaves(garment, existed) == later.leaves(garment, @leaves(garment, existed))
    }
  }

  claim every garment: Garment {
    result.started.has(garment) == (@started.has(garment) or later.started.has(garment))
  }

  Tally {
    started: @started.union(later.started),
    lost: @lost.union(later.lost),
    made: later.apply(@made),
  }
}
