import icons { Icon }
import ./views/text { FileText }
import ./workspace

view Page() {
  <div class="app">
    <header class="top">
      <h1><span class="logo"><Icon name={icons.quote}/></span>"Why This CSV Breaks"</h1>
    </header>
    <main aria-busy={workspace.is_busy}>
      if workspace.current is some(analysis) {
        <div class="file"><FileText study={analysis.study}/></div>
      }
    </main>
  </div>
}
