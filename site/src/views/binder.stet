// The tabs under the plant.
import widgets/tabs
import ./lab_bench { LabBench }

table Section | label: Str {
  lab         | "Lab"
}

var open = Section.lab

pub view Binder() {
  <section class="panel binder">
    <tabs.Tabs
      id="binder"
      aria-label="Records"
      items={Section.all}
      selected={@open}
      on.select={@open = value}
    >
      view label(section) { {section.label} }
    </tabs.Tabs>
    <tabs.Panel id="binder">
      match @open {
        :lab => <LabBench/>
      }
    </tabs.Panel>
  </section>
}
