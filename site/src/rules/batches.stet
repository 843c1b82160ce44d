// Many repairs that are made in one step.
import ./repairs { Repair }

// The repairs are in order, don't overlap, and all go by the file as it was before the step. There
// may be millions, so they're kept in flat lists, which a worker can hand over without a pause.
pub type Batch {
  pub readonly starts: List<Size> = [],
  pub readonly ends: List<Size> = [],
  texts: List<u8> = [],
  text_starts: List<Size> = [0],
}
  claim @ends.size == @starts.size and @text_starts.size == @starts.size + 1
  claim @text_starts[@starts.size] == @texts.size
  claim every i in 0..@starts.size {
    @starts[i] <= @ends[i] <= @ends[@ends.size - 1]
      and (i == 0 or @ends[i - 1] <= @starts[i])
      and @text_starts[i] <= @text_starts[i + 1] <= @texts.size
  }

pub fn Batch.new() -> Batch {
  claim result.size() == 0

  Batch {}
}

pub fn Batch.of(repair: Repair) -> Batch {
  var batch = Batch()
  batch.add(repair)
  batch
}

pub fn Batch.size(self) -> Size { @starts.size }

// Where the last repair ends.
pub fn Batch.end(self) -> Size { @ends.last() else 0 }

pub spec fn Batch.end_of(self, done: Int) -> Int { @ends.get(done - 1) else 0 }

pub fn Batch.text(self, index: Size) -> [u8] {
  @texts[@text_starts[index]..@text_starts[index + 1]]
}

pub spec fn Batch.has_at(self, index: Int, repair: Repair) -> Bool {
  0 <= index < @size()
    and @starts[index] == repair.start
    and @ends[index] == repair.end
    and @text(index) == repair.text
}

// Whether it has the repairs of `shorter`, and then just one more.
pub spec fn Batch.extends(self, shorter: Batch, repair: Repair) -> Bool {
  @starts == shorter.starts + [repair.start]
    and @ends == shorter.ends + [repair.end]
    and @text(shorter.size()) == repair.text
    and every i in 0..shorter.size() { @text(i) == shorter.text(i) }
}

pub fn Batch.add(edit self, repair: Repair) {
  require @end() <= repair.start
  claim @extends(old self, repair)

  @starts.push(repair.start)
  @ends.push(repair.end)
  @texts.extend(repair.text)
  @text_starts.push(@texts.size)
}

// What the file becomes after the first `done` repairs end: each later one's text in its place, and
// every other byte as it was.
pub spec fn Batch.after(self, done: Int, bytes: [u8]) -> [u8] {
  if not (0 <= done <= @size() and @end() <= bytes.size) { return [] }
  from = @end_of(done)
  if done == @size() { return bytes[from..] }
  bytes[from..@starts[done]] + @text(done) + @after(done + 1, bytes)
}

pub fn Batch.apply(self, bytes: [u8]) -> List<u8> {
  require @end() <= bytes.size
  claim result == @after(0, bytes)

  var repaired = List<u8>(), from: Size = 0
  for i, start in @starts {
    invariant from == @end_of(i)

    // What's written so far and what's still to come make up the whole.
    invariant repaired + @after(i, bytes) == @after(0, bytes)

    repaired.extend(bytes[from..start])
    repaired.extend(@text(i))
    from = @ends[i]
  }

  repaired.extend(bytes[from..])
  repaired
}

// The batch that takes this one back, given the bytes from before it's applied.
pub fn Batch.inverse(self, bytes: [u8]) -> Batch {
  require @end() <= bytes.size
  claim result.after(0, @after(0, bytes)) == bytes

  var inverse = Batch(), from: Size = 0
  for i, start in @starts {
    invariant from == @end_of(i) and inverse.size() == i

    // This is what `gives_back` starts from.
    invariant every done in 0..i { inverse.takes_back(self, done, bytes) }

    moved = inverse.end() + (start - from)
    replaced = bytes[start..@ends[i]].list()
    inverse.add(Repair { start: moved, end: moved + @text(i).size, text: replaced })
    from = @ends[i]
  }

  proof gives_back(inverse, self, bytes, @after(0, bytes), 0)
  inverse
}

// Whether a repair is where the text of `batch`'s has landed, and has what that one replaced.
spec fn Batch.takes_back(self, batch: Batch, i: Int, bytes: [u8]) -> Bool {
  0 <= i < min(@size(), batch.size())
    and batch.end() <= bytes.size
    and @starts[i] == @end_of(i) + batch.starts[i] - batch.end_of(i)
    and @ends[i] == @starts[i] + batch.text(i).size
    and @text(i) == bytes[batch.starts[i]..batch.ends[i]]
}

proof fn gives_back(inverse: Batch, batch: Batch, bytes: [u8], repaired: [u8], done: Size) {
  require done <= inverse.size() == batch.size() and batch.end() <= bytes.size
  require every i in 0..batch.size() { inverse.takes_back(batch, i, bytes) }

  spec (from, moved) = (batch.end_of(done), inverse.end_of(done))

  require moved <= repaired.size and repaired[moved..] == batch.after(done, bytes)

  claim inverse.end() <= repaired.size and inverse.after(done, repaired) == bytes[from..]

  if done < batch.size() { gives_back(inverse, batch, bytes, repaired, done + 1) }
}
