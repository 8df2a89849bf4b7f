// Builds a fleet from a list that's out of order, by copying its phones in the order of their keys.

part of fleet

// The list is read at random, so each phone is fetched this many rows before it's needed.
const prefetch_rows = 48

// A fleet's first `size` rows. There's no column for their numbers, which overwrite the keys that
// have been used.
type Rows {
  layout: KeyLayout,
  size: Size = 0,
  models: List<Model>,
  versions: List<u32>,
  batteries: List<Percent>,
  free_mbs: List<u32>,
  local_hours: List<Hour>,
}

fn sort_into_columns(phones: [Phone]) -> Fleet {
  require phones.size > 0

  var keys = phones.map(phone => phone.number)
  var rows = Rows(phones.size, sort_keys.make_keys(edit keys))
  sort_u64s(edit keys)
  rows.gather(phones, edit keys, 0)
  rows.into_fleet(keys)
}

fn Rows.new(capacity: Size, layout: KeyLayout) -> Rows {
  Rows {
    layout,
    models: List.filled(capacity, 0),
    versions: List.filled(capacity, 0),
    batteries: List.filled(capacity, 0),
    free_mbs: List.filled(capacity, 0),
    local_hours: List.filled(capacity, 0),
  }
}

// Adds the phones of `keys[start..]`, which have been sorted.
fn Rows.gather(edit self, phones: [Phone], edit keys: [u64], start: Size) {
  var next = start
  while next < keys.size {
    next = @gather_until_tie(phones, edit keys, next)
    next = @gather_tied(phones, edit keys, next)
  }
}

// This is the hot loop. It returns the first key that it left, which ties or is near the end.
fn Rows.gather_until_tie(edit self, phones: [Phone], edit keys: [u64], start: Size) -> Size {
  hint.no_inline()

  var next = start
  while next + prefetch_rows < keys.size and not @layout.is_tie(keys[next], keys[next + 1]) {
    phones.prefetch(@layout.position(keys[next + prefetch_rows]))
    @add(phone_of(keys[next], @layout, phones), edit keys)
    next += 1
  }

  next
}

// Adds the phones of the key at `start` and any that tie with it, and returns where they end. All
// the entries for one number tie, so this is where repeats are found.
fn Rows.gather_tied(edit self, phones: [Phone], edit keys: [u64], start: Size) -> Size {
  layout = @layout
  var end = start + 1
  while end < keys.size and layout.is_tie(keys[start], keys[end]) { end += 1 }

  keys[start..end].sort_by_int(key => Int(i128(phone_of(key, layout, phones).number) - (1 << 63)))

  var last = phone_of(keys[start], layout, phones)
  @add(last, edit keys)
  for next in start + 1..end {
    phone = phone_of(keys[next], layout, phones)
    if phone.number != last.number {
      @add(phone, edit keys)
    } else if phone != last {
      fail ConflictingEntries { number: phone.number }
    }

    last = phone
  }

  end
}

inline fn phone_of(key: u64, layout: KeyLayout, phones: [Phone]) -> Phone {
  phones.get(layout.position(key)) else panic("a key holds a position in the list")
}

inline fn Rows.add(edit self, phone: Phone, edit numbers: [u64]) {
  row = @size
  numbers[row] = phone.number
  @models[row] = phone.model
  @versions[row] = phone.version
  @batteries[row] = phone.battery
  @free_mbs[row] = phone.free_mb
  @local_hours[row] = phone.local_hour
  @size = row + 1
}

fn Rows.into_fleet(take self, take numbers: List<u64>) -> Fleet {
  Rows { size, models, versions, batteries, free_mbs, local_hours, .. } = take self
  Fleet {
    numbers: cut_to(size, numbers),
    models: cut_to(size, models),
    versions: cut_to(size, versions),
    batteries: cut_to(size, batteries),
    free_mbs: cut_to(size, free_mbs),
    local_hours: cut_to(size, local_hours),
  }
}

fn cut_to<T: Plain>(size: Size, take column: List<T>) -> List<T> {
  is_mostly_unused = size < column.size / 2
  column.truncate(size)
  if is_mostly_unused { column.shrink_to_fit() }
  column
}
