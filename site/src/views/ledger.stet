// The account of solids, as two sides that always come to the same total.
import ../desk

data Entry { key label: Text, kilograms: Int, color: Literal }

pub view Ledger() {
  live account = desk.current.account()
  live sources = [
    Entry { label: "Here on Mar 1", kilograms: @account.opening, color: "#8b959b" },
    Entry { label: "Arrived", kilograms: @account.arrived, color: "#d2b26e" },
    Entry { label: "Grown", kilograms: @account.grown, color: "#5f9e62" },
  ]
  live fates = [
    Entry { label: "Decayed", kilograms: @account.decayed, color: "#5d93ad" },
    Entry { label: "Removed", kilograms: @account.removed, color: "#9668c9" },
    Entry { label: "Discharged", kilograms: @account.discharged, color: "#d9543f" },
    Entry { label: "Still present", kilograms: @account.present, color: "#946335" },
  ]

  <p class="muted">
    "Every kilogram that has arrived from the sewer or grown in the tank is somewhere."
  </p>
  <div class="sides">
    <Side
      id="sources"
      title="Where solids came from"
      entries={@sources}
      total={@account.sources()}
    />
    <Side id="fates" title="Where they are now" entries={@fates} total={@account.fates()}/>
  </div>
}

view Side(title: Str, entries: List<Entry>, total: Int, ...div) {
  <div ...>
    <h3>{title}</h3>
    <div class="bar">
      for entry in entries {
        <span style.flex-grow="{entry.kilograms}" style.background-color={entry.color}></span>
      }
    </div>
    <dl>
      for entry in entries {
        <div>
          <dt><span class="swatch" style.background-color={entry.color}></span>{entry.label}</dt>
          <dd>"{entry.kilograms.with_commas()} kg"</dd>
        </div>
      }
      <div class="total">
        <dt>"Total"</dt><dd>"{total.with_commas()} kg"</dd>
      </div>
    </dl>
  </div>
}
