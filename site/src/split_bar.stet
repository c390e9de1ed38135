import ./rules/growth { Halves }

// A bar that's divided between the two halves. The numbers are always written beside it.
pub view SplitBar(halves: Halves) {
  <div class="split-bar" aria-hidden="true">
    <i class="eagle" style.flex-grow={halves.eagle}></i>
    <i class="lion" style.flex-grow={halves.lion}></i>
  </div>
}
