// The lab's charts. A result is drawn at the hour when it was sampled, however late it arrives.
import ../desk
import ../rules/calendar
import ../rules/lab { Assay }
import ../rules/meters { round_up }
import ./strip { Strip, height_of }

pub view LabStrips() {
  <p class="caption">
    <strong>"From the lab"</strong>
    <span>"Plotted when sampled. Gray marks are still due."</span>
  </p>
  for assay in Assay.all { <AssayStrip assay={assay}/> }
}

view AssayStrip(assay: Assay) {
  live points = desk.current.reported(assay)
  live latest = @points.last_where(point => point.taken <= (strip.inspected else desk.now))
  live limit = F64(assay.limit) / 10.0
  live highest = F64(@points.map(point => point.value).max() else 0) / 10.0
  live top = round_up(max(@highest, 2.0 * @limit), @limit)

  <Strip
    id={assay.name}
    title={assay.label}
    reading={@latest.map(point => "{lab.show(point.value)} {assay.unit}") else "–"}
    note={@latest.map(point => "Sampled {calendar.date(point.taken)}") else "No result"}
    is_bad={(@latest?.value else 0) > assay.limit}
    top={@top}
    good={(0.0, @limit)}
  >
    for point in @points key point.taken {
      <path
        class="result"
        class.over={point.value > assay.limit}
        d="M {point.taken} {height_of(F64(point.value) / 10.0, @top)} h 0"
      />
    }
    for taken in desk.current.awaited(assay) {
      <path class="awaited" d="M {taken} 100 v -14"/>
    }
  </Strip>
}
