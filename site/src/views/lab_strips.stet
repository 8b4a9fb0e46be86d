// The lab's charts. A result is drawn at the hour when it was sampled, however late it arrives.
import ../desk
import ../lab_inquiry
import ../rules/calendar
import ../rules/lab { Assay, Point }
import ../rules/meters { round_up }
import ./strip { Strip, height_of }

pub view LabStrips() {
  <p class="caption">
    <strong>"From the lab"</strong>
    <span>"Plotted when sampled. Gray marks are still due."</span>
  </p>
  for assay in Assay.all { <AssayStrip assay={assay}/> }
}

view AssayStrip(assay: Assay) {
  live points = desk.current.reported(assay)
  live replayed = lab_inquiry.replayed(assay)
  live latest = @points.last_where(point => point.taken <= (strip.inspected else desk.now))
  live limit = F64(assay.limit) / 10.0
  live highest = F64((@points + @replayed).map(point => point.value).max() else 0) / 10.0
  live top = round_up(max(@highest, 2.0 * @limit), @limit)

  <Strip
    id={assay.name}
    title={assay.label}
    reading={@latest.map(point => "{lab.show(point.value)} {assay.unit}") else "–"}
    note={@latest.map(point => "Sampled {calendar.date(point.taken)}") else "No result"}
    is_bad={(@latest?.value else 0) > assay.limit}
    top={@top}
    good={(0.0, @limit)}
  >
    for point in @replayed key point.taken {
      <path class="ring" d={dot(point, @top)}/>
      <path class="hole" d={dot(point, @top)}/>
    }
    for point in @points key point.taken {
      <path class="result" class.over={point.value > assay.limit} d={dot(point, @top)}/>
    }
    for taken in desk.current.awaited(assay) {
      <path class="awaited" d="M {taken} 100 v -14"/>
    }
  </Strip>
}

fn dot(point: Point, top: F64) -> Text {
  "M {point.taken} {height_of(F64(point.value) / 10.0, top)} h 0"
}
