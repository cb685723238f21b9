// The tabs in which the plan is edited.
import widgets/tabs
import ../bench { Topic }
import ./coils { CoilsPanel }
import ./power { PowerPanel }
import ./sample { SamplePanel }
import ./spools { SpoolsPanel }
import ./supports { SupportsPanel }

pub view Sidebar() {
  <aside class="sidebar" aria-label="Plan">
    <tabs.Tabs
      id="topics"
      aria-label="Parts of the plan"
      items={Topic.all}
      selected={bench.topic}
      on.select={bench.show(value)}
    >
      view label(topic) { {topic.label} }
    </tabs.Tabs>
    <tabs.Panel id="topics">
      match bench.topic {
        :coils => <CoilsPanel/>
        :sample => <SamplePanel/>
        :supports => <SupportsPanel/>
        :power => <PowerPanel/>
        :wire => <SpoolsPanel/>
      }
    </tabs.Panel>
  </aside>
}
