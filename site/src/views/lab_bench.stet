// The lab's tab: a look at the sludge, and the results of every sample.
import icons { Icon }
import extra/data_table
import ../desk
import ../rules/calendar
import ../rules/lab { Assay }
import ./microscope { Microscope }

pub view LabBench() {
  <div class="bench">
    <Microscope sample={desk.current.reported(:bulkiness).last()}/>
    <div class="notes">
      <p>
        <strong>"Ammonia"</strong>
        " rises when the slowest microbes are starved of air or hauled away. It takes {Assay.ammonia.days} days to report."
      </p>
      <p>
        <strong>"Bulkiness"</strong>
        " rises as filaments hold the flocs apart, so that they sink badly. It takes {Assay.bulkiness.days} days."
      </p>
      <p>
        <strong>"Uneaten waste"</strong>
        " rises when too few microbes are at work. It takes {Assay.waste.days} days."
      </p>
      <button disabled={not desk.current.can_sample()} on.click={desk.take_sample()}>
        <Icon name={icons.flask_conical}/>"Take an extra sample"
      </button>
    </div>
  </div>
  <Results/>
}

view Results() {
  live lines = desk.current.lab_table().reversed()
  live columns = [data_table.column("taken", "Sampled")] + Assay.all.map(assay => {
    data_table.column(assay.name, "{assay.label} (limit {assay.limit / 10})", numeric: true)
  })

  live table = data_table.table(@lines, line => "{line.taken}", @columns, is_paged: false)

  <data_table.Table table={@table} label="Lab results" class="results">
    view cell(line, field) {
      match field {
        "ammonia" => <Finding assay={:ammonia} taken={line.taken} found={line.ammonia}/>
        "bulkiness" => <Finding assay={:bulkiness} taken={line.taken} found={line.bulkiness}/>
        "waste" => <Finding assay={:waste} taken={line.taken} found={line.waste}/>
        else => "{calendar.stamp(line.taken)}"
      }
    }
  </data_table.Table>
}

view Finding(assay: Assay, taken: Size, found: Int?) {
  match found {
    none => <span class="muted">"Due {calendar.stamp(assay.due(taken))}"</span>
    some(value) if value > assay.limit => <strong class="danger">
      "{lab.show(value)} {assay.unit}"
    </strong>
    some(value) => "{lab.show(value)} {assay.unit}"
  }
}
