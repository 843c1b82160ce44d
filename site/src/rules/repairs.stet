// Changes to a file's bytes.

// Puts `text` in place of the bytes from `start` up to `end`.
pub data Repair { start: Size, end: Size, text: List<u8> = [] } where start <= end

pub fn Repair.apply(self, bytes: [u8]) -> List<u8> {
  require @end <= bytes.size
  claim result == bytes[..@start] + @text + bytes[@end..]

  var repaired = bytes[..@start].list()
  repaired.extend(@text)
  repaired.extend(bytes[@end..])
  repaired
}
