// The file that's open, and what's known about it.
import worker
import widgets/toasts
import ./inputs { Input, Source, load }
import ./rules/analysis { Analysis, analyze }
import ./rules/diagnosis { Finding, Suspect }
import ./rules/dialect { Dialect }
import ./rules/highlighting { Blame }

pub table Panel | label: Str {
  diagnosis     | "Diagnosis"
  findings      | "Findings"
  readings      | "Readings"
}

pub var panel = Panel.diagnosis
pub var source = Source { name: "" }
pub var current: Frozen<Analysis>? = none

// The index of the selected stretch, and of the suspect that's shown for it.
pub var selected: Size? = none
pub var suspect_index: Size = 0

// Counts the times that the text has been asked to scroll to the blame.
pub var reveals = 0

pub live finding: Finding? = if @selected is some(index) {
  @current?.study.finding(index)
} else {
  none
}

pub live suspect: Suspect? = @finding?.suspects.get(@suspect_index)

pub live blame = @suspect.map(it => Blame {
  offset: it.place.offset,
  is_gap: it.cause is :missing_value | :cut_off,
})

pub live is_busy = open.running or reread.running

task open_first_example { open(:example(:orders)) }

// If the input is refused, the file that was open stays open.
pub action open(input: Input) {
  restart if running

  (opened, bytes) = await load(input) catch refused {
    toasts.show(refused.message, kind: :error, duration: 10s)
    return
  }

  reread.stop()
  await examine(bytes, none)
  @source = opened
  @panel = :diagnosis
}

pub fn read_as(dialect: Dialect) {
  analysis = @current else return
  if dialect != analysis.reading.dialect { reread(analysis.study.sheet.bytes, dialect) }
}

action reread(bytes: List<u8>, dialect: Dialect) {
  skip if running

  if not open.running { await examine(bytes, dialect) }
}

fn examine(bytes: List<u8>, dialect: Dialect?) {
  found = await worker.run(() => analyze(bytes, dialect)) else analyze(bytes, dialect)
  @selected = found.study.first_trouble()
  show_suspect(0)
  @current = Frozen.of(found)
}

pub fn show_panel(panel: Panel) { @panel = panel }

pub fn select(stretch: Size) {
  @selected = stretch
  @panel = :diagnosis
  show_suspect(0)
}

pub fn step(by: Int) {
  next = (@selected else return) + by
  if 0 <= next < (@current?.study.stretches.size else 0) { select(next) }
}

pub fn show_suspect(index: Size) {
  @suspect_index = index
  @reveals += 1
}
