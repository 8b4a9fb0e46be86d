// The tabs under the plant.
import widgets/tabs
import ./lab_bench { LabBench }
import ./ledger { Ledger }
import ./why { Why }

table Section | label: Str {
  why         | "Why it was cloudy"
  lab         | "Lab"
  solids      | "Solids"
}

var open = Section.why

pub view Binder() {
  <section class="panel binder">
    <tabs.Tabs
      id="binder"
      aria-label="Records"
      items={Section.all}
      selected={@open}
      on.select={@open = value}
    >
      view label(section) { {section.label} }
    </tabs.Tabs>
    <tabs.Panel id="binder">
      match @open {
        :why => <Why/>
        :lab => <LabBench/>
        :solids => <Ledger/>
      }
    </tabs.Panel>
  </section>
}
