// The ways in which a file gets into the page.
import ../examples { Example }
import ../rules/encoding { Encoding, Refusal, unpack }
import ../rules/lines { next_line }

// The whole file is held in memory, along with an index of its lines and records.
const most_megabytes = 50
const most_lines = 2_000_000
const longest_line = 1_000_000

pub type Input = example(Example) | file(File) | pasted(Text)

pub data Source { name: Text, encoding: Encoding = :plain, is_example: Bool = false }

pub data Refused { message: Text }

pub fn load(input: Input) -> (Source, List<u8>) fails Refused {
  (name, raw): (Text, List<u8>) = match input {
    :example(example) => (example.file_name, example.text().into_bytes())
    :pasted(text) => ("pasted.csv", text.bytes.list())
    :file(file) => (Files.name(file), await read_file(file))
  }

  (encoding, bytes) = unpack(raw) catch refusal {
    fail Refused { message: "{name} {excuse(refusal)}" }
  }

  check_lines(name, bytes)
  (Source { name, encoding, is_example: input is :example(_) }, bytes)
}

fn read_file(file: File) -> List<u8> fails Refused {
  name = Files.name(file)
  if Files.size(file) > most_megabytes * 1_000_000 {
    fail Refused {
      message: "{name} is over {most_megabytes} MB, which is too large for this page.",
    }
  }

  await Files.read_bytes(file) else fail Refused { message: "{name} couldn't be read." }
}

fn check_lines(name: Str, bytes: [u8]) fails Refused {
  var start: Size = 0
  for _ in 0..most_lines {
    end = next_line(bytes, start)
    if end - start > longest_line {
      fail Refused { message: "{name} has a line of over 1 MB, which is too long for this page." }
    }

    if end == bytes.size { return }
    start = end
  }

  fail Refused {
    message: "{name} has over {most_lines.with_commas()} lines, which is too many for this page.",
  }
}

table excuse(refusal: Refusal) -> Str {
  :empty    => "is empty."
  :workbook => "is a workbook or an archive. Save or unpack it as CSV first."
  :not_text => "doesn't look like text."
}

// The name of a download, which has the file's own extension unless it's given another.
pub fn Source.name_with(self, suffix: Str, extension: Str? = none) -> Text {
  (stem, own) = @name.cut_last('.')
  ending = (extension else own) else return "{stem}-{suffix}"
  "{stem}-{suffix}.{ending}"
}
