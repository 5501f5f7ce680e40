// The lines under the heading of a notice, or of an entry in the history.
import ./change_wording { Line }

pub view ChangeLines(lines: List<Line>) {
  <ul class="facts">
    for i, line in lines key i {
      <li>
        <span>{line.label}</span><span>":"</span>" "
        if line.before is some(before) { <span>{before}</span>" "<span>"→"</span>" " }
        <span>{line.value}</span>
      </li>
    }
  </ul>
}
