// Grows a rectangle over the rim of pixels that its defects leak into.
part proofs/margins

import ./geometry { Rect }

pub type Margin = Int where 0 <= it <= 65_535

// A rectangle with its margin, and whether an obstacle left that smaller than the edges alone
// would.
pub data Grown { rect: Rect, is_cut_short: Bool }

pub fn rects_of(grown: [Grown]) -> List<Rect> {
  claim result.size == grown.size and every index, each in grown { result[index] == each.rect }

  grown.map(each => each.rect)
}

// The rectangle has grown by at most the margin, onto no obstacle, and no side stopped needlessly.
pub spec fn is_grown(grown: Rect, rect: Rect, margin: Int, area: Rect, obstacles: [Rect]) -> Bool {
  is_within_margin(grown, rect, margin, area)
    and not grown.overlaps_any(obstacles)
    and is_stopped(grown, rect, margin, area, obstacles)
}

// Some side has moved out by less than the margin, and isn't against the area's edge.
pub spec fn falls_short(grown: Rect, rect: Rect, margin: Int, area: Rect) -> Bool {
  (rect.left - grown.left < margin and grown.left > area.left)
    or (grown.right - rect.right < margin and grown.right < area.right)
    or (rect.bottom - grown.bottom < margin and grown.bottom > area.bottom)
    or (grown.top - rect.top < margin and grown.top < area.top)
}

// How far a rectangle has to grow, sideways and up or down, before it touches another.
fn reach(rect: Rect, other: Rect) -> (Int, Int) {
  (
    max(max(other.left - rect.right, rect.left - other.right), 0),
    max(max(other.bottom - rect.top, rect.bottom - other.top), 0),
  )
}

// Says when a growing rectangle would meet this obstacle. Its sides take turns to move by a pixel,
// left and right before bottom and top.
fn meeting_time(rect: Rect, obstacle: Rect) -> Int {
  (sideways, upright) = reach(rect, obstacle)
  max(2 * sideways, 2 * upright + 1)
}

// Pulls back the side of `grown` that ran into the obstacle on its way out from `rect`.
fn stop_short(grown: Rect, obstacle: Rect, rect: Rect) -> Rect {
  require grown.contains(rect) and grown.overlaps(obstacle) and not rect.overlaps(obstacle)

  // What stopped a side earlier is still in its way.
  claim every earlier: Rect {
    if meeting_time(rect, earlier) <= meeting_time(rect, obstacle) {
      (if is_beside(earlier, grown, rect) { is_beside(earlier, result, rect) })
        and if is_over_or_under(earlier, grown, rect) { is_over_or_under(earlier, result, rect) }
    }
  }

  (sideways, upright) = reach(rect, obstacle)
  if sideways > upright {
    if obstacle.right < rect.left { return Rect { ..grown, left: obstacle.right + 1 } }
    Rect { ..grown, right: obstacle.left - 1 }
  } else {
    if obstacle.top < rect.bottom { return Rect { ..grown, bottom: obstacle.top + 1 } }
    Rect { ..grown, top: obstacle.bottom - 1 }
  }
}

// Moves each side out by `margin`, or until it meets the edge of `area`.
fn grow_fully(rect: Rect, margin: Margin, area: Rect) -> Rect {
  require area.contains(rect)

  Rect {
    left: max(rect.left - margin, area.left),
    right: min(rect.right + margin, area.right),
    bottom: max(rect.bottom - margin, area.bottom),
    top: min(rect.top + margin, area.top),
  }
}

// Moves each side out by `margin`, or until it meets the edge of `area` or an obstacle.
pub fn grow(rect: Rect, margin: Margin, area: Rect, obstacles: [Rect]) -> Grown {
  require area.contains(rect) and not rect.overlaps_any(obstacles)
  claim is_grown(result.rect, rect, margin, area, obstacles)
  claim result.is_cut_short == falls_short(result.rect, rect, margin, area)

  full = grow_fully(rect, margin, area)
  var grown = full

  // The nearest go first, since a side that one of them stops may never get to the others.
  in_the_way = obstacles
    .filter(obstacle => grown.overlaps(obstacle))
    .sorted_by(obstacle => meeting_time(rect, obstacle))
  for index, obstacle in in_the_way {
    invariant is_within_margin(grown, rect, margin, area)
    invariant every passed in in_the_way[..index] { not grown.overlaps(passed) }
    invariant is_stopped(grown, rect, margin, area, in_the_way[..index])

    prove every passed in in_the_way[..index] {
      meeting_time(rect, passed) <= meeting_time(rect, obstacle)
    }

    if grown.overlaps(obstacle) { grown = stop_short(grown, obstacle, rect) }
  }

  Grown { rect: grown, is_cut_short: grown != full }
}
