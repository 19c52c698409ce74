// A thumbnail of the tower, lit where a byline says that its writer lives.
import ../../share/bylines { Byline }
import ../../src/tower { Outline }

pub view BylineMark(byline: Byline, outline: Outline) {
  live rows = outline.floors.high - outline.floors.low + 1
  live columns = max(1, outline.stairwells.size)
  live floors = byline.floors else outline.floors
  live column = byline.stairwell.map(name => outline.stairwells.find(name) else @columns)

  // The register may have changed since the byline was given. Whatever falls outside is clipped.
  <span class="mark" aria-hidden="true" style.--rows="{@rows}" style.--columns="{@columns}">
    <span class="panes">
      <span
        class="glow"
        style.--bottom="{@floors.low - outline.floors.low}"
        style.--height="{@floors.high - @floors.low + 1}"
        style.--left="{@column else 0}"
        style.--width="{if @column is none { @columns } else { 1 }}"
      ></span>
    </span>
  </span>
}
