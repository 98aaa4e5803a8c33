// Why a smaller limit never gives more markers. Both runs of the loop make the same passes until
// the one with the smaller limit stops, and no later pass takes a marker away.
part of layout

proof fn pass_agrees(homes: Frozen<Group>, screen: Screen, small: Size, large: Size, n: Int) {
  require 1 <= small <= large and n >= 0
  require lay_out.given(homes, screen, small).reaches(n + 1)
    and lay_out.given(homes, screen, large).reaches(n)
  require lay_out.given(homes, screen, small).after(n).markers.size <= small
  require identical(
    lay_out.given(homes, screen, small).after(n).markers,
    lay_out.given(homes, screen, large).after(n).markers,
  )
  require identical(
    lay_out.given(homes, screen, small).after(n).grid,
    lay_out.given(homes, screen, large).after(n).grid,
  )
  require identical(
    lay_out.given(homes, screen, small).after(n).queue,
    lay_out.given(homes, screen, large).after(n).queue,
  )
  claim lay_out.given(homes, screen, large).reaches(n + 1)
  claim lay_out.given(homes, screen, small).after(n + 1).markers.size <= small
  claim identical(
    lay_out.given(homes, screen, small).after(n + 1).markers,
    lay_out.given(homes, screen, large).after(n + 1).markers,
  )
  claim identical(
    lay_out.given(homes, screen, small).after(n + 1).grid,
    lay_out.given(homes, screen, large).after(n + 1).grid,
  )
  claim identical(
    lay_out.given(homes, screen, small).after(n + 1).queue,
    lay_out.given(homes, screen, large).after(n + 1).queue,
  )
}

proof fn runs_agree(homes: Frozen<Group>, screen: Screen, small: Size, large: Size, n: Int) {
  require 1 <= small <= large and n >= 0 and lay_out.given(homes, screen, small).reaches(n)
  claim lay_out.given(homes, screen, large).reaches(n)
  claim lay_out.given(homes, screen, small).after(n).markers.size <= small
  claim identical(
    lay_out.given(homes, screen, small).after(n).markers,
    lay_out.given(homes, screen, large).after(n).markers,
  )
  claim identical(
    lay_out.given(homes, screen, small).after(n).grid,
    lay_out.given(homes, screen, large).after(n).grid,
  )
  claim identical(
    lay_out.given(homes, screen, small).after(n).queue,
    lay_out.given(homes, screen, large).after(n).queue,
  )

  if n > 0 {
    runs_agree(homes, screen, small, large, n - 1)
    pass_agrees(homes, screen, small, large, n - 1)
  }
}

proof fn passes_only_add(homes: Frozen<Group>, screen: Screen, limit: Size, from: Int, to: Int) {
  require limit >= 1 and 0 <= from <= to and lay_out.given(homes, screen, limit).reaches(to)
  claim lay_out.given(homes, screen, limit).after(from).markers.size
    <= lay_out.given(homes, screen, limit).after(to).markers.size

  if from < to { passes_only_add(homes, screen, limit, from, to - 1) }
}

proof fn passes_end(homes: Frozen<Group>, screen: Screen, limit: Size, end: Int, n: Int) {
  require limit >= 1 and end >= 0 and not lay_out.given(homes, screen, limit).reaches(end + 1)
  claim if n > end { not lay_out.given(homes, screen, limit).reaches(n) }

  if n > end + 1 { passes_end(homes, screen, limit, end, n - 1) }
}

pub proof fn fewer_markers_fit(homes: Frozen<Group>, screen: Screen, small: Size, large: Size) {
  require 1 <= small <= large and every home in homes.homes() { screen.canvas().shows(home) }
  claim if lay_out(homes, screen, small) returns less
      and lay_out(homes, screen, large) returns more {
    less.markers.size <= more.markers.size
  }

  if lay_out(homes, screen, small) returns less and lay_out(homes, screen, large) returns more {
    spec stop = lay_out.given(homes, screen, small).passes()
    spec end = lay_out.given(homes, screen, large).passes()
    prove identical(less.markers, lay_out.given(homes, screen, small).after(stop).markers)
    prove identical(more.markers, lay_out.given(homes, screen, large).after(end).markers)
    runs_agree(homes, screen, small, large, stop)
    prove lay_out.given(homes, screen, large).reaches(end)
      and not lay_out.given(homes, screen, large).reaches(end + 1)
    passes_end(homes, screen, large, end, stop)
    passes_only_add(homes, screen, large, stop, end)
  }
}
