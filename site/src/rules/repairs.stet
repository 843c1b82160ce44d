// Changes to a file's bytes.

// Puts `text` in place of the bytes from `start` up to `end`.
pub data Repair { start: Size, end: Size, text: List<u8> = [] } where start <= end

pub fn Repair.apply(self, bytes: [u8]) -> List<u8> {
  require @end <= bytes.size
  claim result == bytes[..@start] + @text + bytes[@end..]

  var repaired = bytes[..@start].list()
  repaired.extend(@text)
  repaired.extend(bytes[@end..])
  repaired
}

// The repair that takes this one back, given the bytes from before it's applied.
pub fn Repair.inverse(self, bytes: [u8]) -> Repair {
  require @end <= bytes.size
  spec repaired = bytes[..@start] + @text + bytes[@end..]
  claim repaired[..result.start] + result.text + repaired[result.end..] == bytes

  Repair { start: @start, end: @start + @text.size, text: bytes[@start..@end] }
}
