// The file that's open, and what's known about it.
import worker
import ./examples { Example }
import ./rules/analysis { Analysis, analyze }
import ./rules/dialect { Dialect }
import ./rules/encoding { Encoding }

pub data Source { name: Text, encoding: Encoding = :plain, is_example: Bool = false }

pub var source = Source { name: "" }
pub var current: Frozen<Analysis>? = none

pub live is_busy = examine.running

task open_first_example { open_example(:orders) }

pub fn open_example(example: Example) {
  examine(Source { name: example.file_name, is_example: true }, example.text().into_bytes(), none)
}

action examine(source: Source, bytes: List<u8>, dialect: Dialect?) {
  restart if running

  found = await worker.run(() => analyze(bytes, dialect)) else analyze(bytes, dialect)
  @source = source
  @current = Frozen.of(found)
}
