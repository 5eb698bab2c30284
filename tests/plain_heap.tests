// A plain version of one session's heap, in which objects never move. It shares no code with the
// package, and takes its sizes from README.md and NOTES.md.

pub type Field = nothing | small(Int) | object(Int)
pub type Object = record(List<Field>) | blob(List<u8>) | big(Int) | text_claim(Int)

// The root is object 0. Garbage stays until `collect` or `pack` is called.
pub data PlainHeap {
  objects: Map<Int, Object> = Map(),
  next_id: Int = 0,
  capacity: Int = 0,
  busy_size: Int,
}

pub fn PlainHeap.new(root_fields: Size) -> PlainHeap {
  root: Object = :record(List.filled(root_fields, Field.nothing))
  var heap = PlainHeap { busy_size: block_size_for(2 * size_of(root)) }
  _ = heap.add(root)
  heap
}

pub fn PlainHeap.add(edit self, take object: Object) -> Int {
  @objects[@next_id] = object
  if @used_bytes() > @capacity { @capacity = block_size_for(@used_bytes()) }
  @next_id += 1
  @next_id - 1
}

pub fn PlainHeap.object(self, id: Int) -> edit Object {
  @objects.get(id) else panic("it was dropped")
}

pub fn PlainHeap.field(self, id: Int, index: Int) -> Field {
  :record(fields) = @object(id) else panic("only a record has fields")
  fields[index]
}

pub fn PlainHeap.replace_field(edit self, id: Int, index: Int, field: Field) -> Field {
  if edit @object(id) is :record(fields) { return replace(edit fields[index], field) }
  panic("only a record has fields")
}

pub fn PlainHeap.live_ids(self) -> List<Int> {
  var found: List<Int> = [0], next = 0
  while next < found.size {
    if @object(found[next]) is :record(fields) {
      for field in fields {
        if field is :object(id) { found.push_unique(id) }
      }
    }

    next += 1
  }

  found
}

pub fn PlainHeap.collect(edit self) {
  live = @live_ids()
  @objects.retain((id, _) => live.has(id))
  @busy_size = block_size_for(2 * @used_bytes())
  if @capacity > 2 * @busy_size { @capacity = @busy_size }
}

pub fn PlainHeap.pack(edit self) {
  @collect()
  @capacity = @used_bytes()
}

pub fn PlainHeap.has_filled_up(self) -> Bool { 4 * @used_bytes() > 3 * @busy_size }

pub fn PlainHeap.used_bytes(self) -> Int { @objects.map((_, object) => size_of(object)).sum() }

pub fn PlainHeap.live_bytes(self) -> Int { @live_ids().sum(id => size_of(@object(id))) }

pub fn PlainHeap.claims_on(self, text: Int) -> Int {
  @objects.count((_, object) => object == :text_claim(text))
}

pub fn PlainHeap.has_claims(self) -> Bool { @objects.any((_, object) => object is :text_claim(_)) }

pub fn PlainHeap.has_dead_claim(self) -> Bool {
  live = @live_ids()
  @objects.any((id, object) => object is :text_claim(_) and not live.has(id))
}

fn size_of(object: Object) -> Int {
  match object {
    :record(fields) => 4 + 4 * fields.size
    :blob(bytes) => 4 + 4 * bytes.size.ceil_div(4)
    :big(_) | :text_claim(_) => 12
  }
}

fn block_size_for(bytes: Int) -> Int {
  var size = 256
  while size < bytes { size *= 2 }
  size
}
