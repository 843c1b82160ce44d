// The file that's open, and what's known about it.
import worker
import widgets/toasts
import ./inputs { Input, Source, load }
import ./rules/analysis { Analysis, analyze }
import ./rules/dialect { Dialect }

pub var source = Source { name: "" }
pub var current: Frozen<Analysis>? = none

pub live is_busy = open.running

task open_first_example { open(:example(:orders)) }

// If the input is refused, the file that was open stays open.
pub action open(input: Input) {
  restart if running

  (opened, bytes) = await load(input) catch refused {
    toasts.show(refused.message, kind: :error, duration: 10s)
    return
  }

  await examine(bytes, none)
  @source = opened
}

fn examine(bytes: List<u8>, dialect: Dialect?) {
  found = await worker.run(() => analyze(bytes, dialect)) else analyze(bytes, dialect)
  @current = Frozen.of(found)
}
