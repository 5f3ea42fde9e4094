// Which layouts the search looks for.

part of splitting

spec fn TolerantSearch.is_seeking(self, layout: [Int]) -> Bool {
  @covered.is_empty()
    and @windows.admit(layout)
    and has_ordered_gaps(layout, @track)
    and layout.first() == 0
}

spec fn is_within_windows(layout: [Int], measured: Measurements, windows: Windows) -> Bool {
  measured.track.can_hold(layout)
    and layout.size == measured.point_count
    and if measured.track is :line and windows.spans.last() is some(longest) {
      every point in layout { point <= longest.high }
    }
}
