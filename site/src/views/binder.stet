// The tabs under the plant.
import widgets/tabs
import ./lab_bench { LabBench }
import ./ledger { Ledger }

table Section | label: Str {
  lab         | "Lab"
  solids      | "Solids"
}

var open = Section.solids

pub view Binder() {
  <section class="panel binder">
    <tabs.Tabs
      id="binder"
      aria-label="Records"
      items={Section.all}
      selected={@open}
      on.select={@open = value}
    >
      view label(section) { {section.label} }
    </tabs.Tabs>
    <tabs.Panel id="binder">
      match @open {
        :lab => <LabBench/>
        :solids => <Ledger/>
      }
    </tabs.Panel>
  </section>
}
