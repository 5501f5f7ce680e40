// The lines under the heading of a notice, or of an entry in the history.
import ./change_wording { Line }

// Without its own bdi, a Hebrew or Arabic name would turn the figures and the arrow beside it
// around.
pub view ChangeLines(lines: List<Line>) {
  <ul class="facts">
    for i, line in lines key i {
      <li>
        <bdi>{line.label}</bdi><span>":"</span>" "
        if line.before is some(before) { <bdi>{before}</bdi>" "<span>"→"</span>" " }
        <bdi>{line.value}</bdi>
      </li>
    }
  </ul>
}
