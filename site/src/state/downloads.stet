// The downloads, and whether they have saved the fixes.
import router
import ../rules/encoding { pack }
import ../rules/halves { rejects, sound_rows }
import ./grouping
import ./opener
import ./revisions
import ./workspace

pub table Half | label: Str {
  sound        | "Sound rows"
  rejects      | "Rejects"
}

// The whole file counts as both halves.
var downloaded = Set<Half>()

pub live has_unsaved_fixes =
  revisions.fix_count > 0 and @downloaded.size < Half.all.size and not opener.source.is_example

task guard_fixes {
  run while @has_unsaved_fixes

  await router.ask_before_leaving("Leave without downloading your fixes?")
}

pub fn save_file() {
  analysis = workspace.current else return
  save(opener.source.name_with("fixed"), analysis.whole_file())
  @downloaded = Set.of(Half.all)
}

pub fn save_half(half: Half) {
  (some(analysis), some(found)) = (workspace.current, grouping.groups) else return
  match half {
    :sound => save(opener.source.name_with("sound"), sound_rows(analysis.study))
    :rejects =>
      save(opener.source.name_with("rejects", extension: "csv"), rejects(analysis.study, found))
  }

  @downloaded.add(half)
}

fn save(name: Str, bytes: [u8]) {
  Files.download(
    Files.from_bytes(name, "application/octet-stream", pack(opener.source.encoding, bytes))
  )
}

// For when the file has changed, so that no download has it.
pub fn forget_all() { @downloaded.clear() }

// For when the file is parted in another way, so that one half is no use with the other.
pub fn forget_lone_half() {
  if @downloaded.size < Half.all.size { @downloaded.clear() }
}
