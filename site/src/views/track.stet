import ../chart/frame { chart_width }
import ../chart/shapes { Label }

// The drawing in one row of a chart, whose paths run along y = 0. Its labels are HTML, so that
// they aren't stretched along with it.
pub view Track(children: view(), labels: [Label] = []) {
  <div class="track">
    <svg viewBox="0 -1 {chart_width} 2" preserveAspectRatio="none" aria-hidden="true">
      children()
    </svg>
    for i, label in labels key i {
      <span class="bar-label" style.left="{label.left}%" style.width="{label.width}%">
        <span>{label.text}</span>
      </span>
    }
  </div>
}
