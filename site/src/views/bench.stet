// The file on one side, and what's known about it on the other.
import icons { Icon }
import extra/panes { Pane, Panes }
import widgets/tabs
import ../rules/analysis { Analysis }
import ../state/opener
import ../state/selection { Panel }
import ./finding { Diagnosis }
import ./findings { Findings }
import ./fixing { Mended }
import ./readings { DialectName, Readings }
import ./skipping { SkipBox }
import ./strip { Strip }
import ./text { FileText }
import ./trace { Trace }

const side_by_side = [
  Pane { label: "File", least: 380 },
  Pane { label: "Explanation", size: 480, least: 360 },
]

const wide_window = "(min-width: 900px)"

var is_wide = Window.matches_media(wide_window)

task follow_width {
  loop {
    await Window.wait_for(["resize"])
    @is_wide = Window.matches_media(wide_window)
  }
}

pub view Bench(analysis: Analysis) {
  <div class="bench">
    if @is_wide {
      <Panes panes={side_by_side}>
        view pane(index) {
          if index == 0 { <FilePane analysis={analysis}/> } else { <SidePane analysis={analysis}/> }
        }
      </Panes>
    } else {
      <FilePane analysis={analysis}/>
      <SidePane analysis={analysis}/>
    }
  </div>
}

view FilePane(analysis: Analysis) {
  sheet = analysis.study.sheet

  <section class="file" aria-label="File">
    <header>
      <h2>{opener.source.name}</h2>
      if opener.source.is_example { <span class="badge">"Example"</span> }
      <span class="muted size">
        "{sheet.records.size.with_noun("record", "records")} on {sheet.line_count().with_noun("line", "lines")}"
        if sheet.skipped_lines > 0 { ", below {sheet.skipped_lines.with_commas()} skipped" }
      </span>
      <div class="settings">
        <button class="ghost reading" on.click={selection.show_panel(:readings)}>
          <DialectName dialect={analysis.reading.dialect}/>
          <Standing analysis={analysis}/>
        </button>
        <SkipBox/>
      </div>
    </header>
    <div class="body">
      <Strip study={analysis.study}/><FileText preamble={analysis.preamble} study={analysis.study}/>
    </div>
  </section>
}

view Standing(analysis: Analysis) {
  if analysis.reading.rank > 1 {
    <span class="badge warning">"Ranked #{analysis.reading.rank}"</span>
  }
  if not analysis.rivals.is_empty() {
    <span class="badge hue-2">"{analysis.rivals.size + 1}-way tie"</span>
  }
}

view SidePane(analysis: Analysis) {
  <section class="side" aria-label="Explanation">
    <tabs.Tabs
      id="panels"
      class="tabs"
      aria-label="Panels"
      items={Panel.all}
      selected={selection.panel}
      on.select={selection.show_panel(value)}
    >
      view label(panel) { {panel.label} }
    </tabs.Tabs>
    <tabs.Panel id="panels" class="panel" key={selection.panel}>
      match selection.panel {
        :diagnosis => <Selection analysis={analysis}/>
        :findings => <Findings analysis={analysis}/>
        :readings => <Readings analysis={analysis}/>
        :trace => <Trace study={analysis.study}/>
      }
    </tabs.Panel>
  </section>
}

view Selection(analysis: Analysis) {
  if selection.finding is some(finding) and selection.suspect is some(suspect) {
    <Diagnosis study={analysis.study} finding={finding} suspect={suspect}/>
  } else if selection.subject is :mended(_) {
    <Mended study={analysis.study}/>
  } else {
    <div class="empty">
      <Icon name={icons.circle_check}/>
      <h3>"Nothing to diagnose"</h3>
      <p>
        "If an import still fails, it may be set to another reading. Choose that one to see why."
      </p>
      <button on.click={selection.show_panel(:readings)}>"Compare the readings"</button>
    </div>
  }
}
