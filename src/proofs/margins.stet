// How far each side of a grown rectangle may have moved, and what may have stopped it.
part of margins

// `grown` holds `rect`, and each of its sides has moved out by at most `margin`, within `area`.
spec fn is_within_margin(grown: Rect, rect: Rect, margin: Int, area: Rect) -> Bool {
  max(rect.left - margin, area.left) <= grown.left <= rect.left
    and rect.right <= grown.right <= min(rect.right + margin, area.right)
    and max(rect.bottom - margin, area.bottom) <= grown.bottom <= rect.bottom
    and rect.top <= grown.top <= min(rect.top + margin, area.top)
}

// The obstacle shares a row with `grown`, and its left or right side gets there first.
spec fn is_beside(obstacle: Rect, grown: Rect, rect: Rect) -> Bool {
  obstacle.bottom <= grown.top
    and grown.bottom <= obstacle.top
    and reach(rect, obstacle).0 > reach(rect, obstacle).1
}

// The obstacle shares a column with `grown`, and its bottom or top gets there first.
spec fn is_over_or_under(obstacle: Rect, grown: Rect, rect: Rect) -> Bool {
  obstacle.left <= grown.right
    and grown.left <= obstacle.right
    and reach(rect, obstacle).0 <= reach(rect, obstacle).1
}

// Each side has moved by the whole margin, or is against the area's edge or an obstacle.
spec fn is_stopped(grown: Rect, rect: Rect, margin: Int, area: Rect, obstacles: [Rect]) -> Bool {
  (grown.left == max(rect.left - margin, area.left) or any other in obstacles {
    other.right + 1 == grown.left and is_beside(other, grown, rect)
  })
    and (grown.right == min(rect.right + margin, area.right) or any other in obstacles {
      other.left - 1 == grown.right and is_beside(other, grown, rect)
    })
    and (grown.bottom == max(rect.bottom - margin, area.bottom) or any other in obstacles {
      other.top + 1 == grown.bottom and is_over_or_under(other, grown, rect)
    })
    and (grown.top == min(rect.top + margin, area.top) or any other in obstacles {
      other.bottom - 1 == grown.top and is_over_or_under(other, grown, rect)
    })
}
