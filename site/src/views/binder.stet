// The tabs under the plant.
import widgets/tabs
import ./lab_bench { LabBench }
import ./ledger { Ledger }
import ./why { Why, WhyLab }

table Section | label: Str {
  why         | "Why it was cloudy"
  why_lab     | "Why the lab failed"
  lab         | "Lab"
  solids      | "Solids"
}

var open = Section.why

pub live is_on_lab_failures = @open == :why_lab

pub view Binder() {
  <section class="panel binder">
    <tabs.Tabs
      id="binder"
      aria-label="Records"
      items={Section.all}
      selected={@open}
      on.select={@open = value}
    >
      view label(section) { {section.label} }
    </tabs.Tabs>
    <tabs.Panel id="binder">
      match @open {
        :why => <Why/>
        :why_lab => <WhyLab/>
        :lab => <LabBench/>
        :solids => <Ledger/>
      }
    </tabs.Panel>
  </section>
}
