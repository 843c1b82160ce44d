// The file that's open, and what's known about it.
import worker
import widgets/toasts
import ./inputs { Input, Source, load }
import ./rules/analysis { Analysis, analyze }
import ./rules/dialect { Dialect }

pub var source = Source { name: "" }
pub var current: Frozen<Analysis>? = none

pub live is_busy = open.running or reread.running

task open_first_example { open(:example(:orders)) }

// If the input is refused, the file that was open stays open.
pub action open(input: Input) {
  restart if running

  (opened, bytes) = await load(input) catch refused {
    toasts.show(refused.message, kind: :error, duration: 10s)
    return
  }

  reread.stop()
  await examine(bytes, none)
  @source = opened
}

pub fn read_as(dialect: Dialect) {
  analysis = @current else return
  if dialect != analysis.reading.dialect { reread(analysis.study.sheet.bytes, dialect) }
}

action reread(bytes: List<u8>, dialect: Dialect) {
  skip if running

  if not open.running { await examine(bytes, dialect) }
}

fn examine(bytes: List<u8>, dialect: Dialect?) {
  found = await worker.run(() => analyze(bytes, dialect)) else analyze(bytes, dialect)
  @current = Frozen.of(found)
}
