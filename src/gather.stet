// Builds a fleet from a list that's out of order, by copying its phones in the order of their keys.

part of fleet

// The list is read at random, so each phone is fetched this many rows before it's needed.
const phones_ahead = 64

// The keys are read in order, but from the cache of whichever core sorted them.
const keys_ahead = 512

// The rows that have been gathered so far. There's no column for their numbers, which overwrite the
// keys that have been used.
type Rows {
  models: List<Model>,
  versions: List<u32>,
  batteries: List<Percent>,
  free_mbs: List<u32>,
  local_hours: List<Hour>,
}
  claim @versions.size == @models.size
    and @batteries.size == @models.size
    and @free_mbs.size == @models.size
    and @local_hours.size == @models.size

fn sort_into_columns(phones: [Phone], min_split_size: Size = 32_768) -> Fleet {
  require phones.size <= sort_keys.max_keys

  var keys = phones.map(phone => phone.number)
  listing = Listing { phones, layout: sort_keys.make_keys(edit keys), min_split_size }
  var rows = Rows {
    models: with_room(phones.size),
    versions: with_room(phones.size),
    batteries: with_room(phones.size),
    free_mbs: with_room(phones.size),
    local_hours: with_room(phones.size),
  }

  rows.sort_and_gather(listing, edit keys)
  Rows { models, versions, batteries, free_mbs, local_hours } = take rows
  keys.truncate(models.size)
  fleet = Fleet { numbers: keys, models, versions, batteries, free_mbs, local_hours }

  // If most entries were repeats, a copy gives back the room that they would have taken.
  if fleet.size() < phones.size / 2 { copy fleet } else { fleet }
}

fn with_room<T>(count: Size) -> List<T> {
  claim result.is_empty()

  var column = List<T>()
  column.reserve_exact(count)
  column
}

// This core gathers the lowest eighth of the keys while others sort the next eighth, quarter and
// half. They don't help to gather, because moving the phones to their caches and the columns back
// costs more than it saves.
fn Rows.sort_and_gather(edit self, listing: Listing, edit keys: [u64]) {
  require @models.is_empty()
  claim if succeeds { rise_up_to(@models.size, keys) }

  @add_halves(
    listing,
    edit keys,
    (edit half_rows, edit half) => half_rows.add_halves(
      listing,
      edit half,
      (edit quarter_rows, edit quarter) => quarter_rows.add_halves(
        listing,
        edit quarter,
        (edit rows, edit eighth) => rows.add_alone(listing, edit eighth),
        (edit higher) => listing.sort_on_one(edit higher),
      ),
      (edit higher) => listing.sort_on_two(edit higher),
    ),
    (edit higher) => listing.sort_on_four(edit higher),
  )
}

fn Rows.add_alone(edit self, listing: Listing, edit keys: [u64]) {
  require @models.is_empty()
  claim if succeeds { rise_up_to(@models.size, keys) }

  for run in listing.sort_on_one(edit keys) { @add_run(listing, edit keys, run) }
}

inline fn Rows.add_halves(
  edit self,
  listing: Listing,
  edit keys: [u64],
  add_lower: pure fn(edit Rows, edit [u64]) fails ConflictingEntries | BadKeys,
  sort_higher: pure fn(edit [u64]) -> List<Run> fails ConflictingEntries | BadKeys,
) {
  require @models.is_empty()

  if keys.size < listing.min_split_size {
    @add_alone(listing, edit keys)
    return
  }

  middle = sort_keys.split(edit keys, listing.layout)
  (_, runs) = keys.edit_split(
    middle,
    (edit lower, edit higher) => parallel.both_complete(
      () => add_lower(edit self, edit lower),
      () => sort_higher(edit higher),
    ),
  )

  for run in runs { @add_run(listing, edit keys, run.after(middle)) }
}

fn Rows.add_run(edit self, listing: Listing, edit keys: [u64], run: Run) {
  proved require rise_up_to(@models.size, keys)
  claim if succeeds { rise_up_to(@models.size, keys) }

  start = @models.size
  end = start + run.size
  if run.start < start or run.start + run.size > keys.size { fail BadKeys {} }

  // Growing a run at a time leaves the new rows in the cache, ready to be written.
  @models.grow_to(end, 0)
  @versions.grow_to(end, 0)
  @batteries.grow_to(end, 0)
  @free_mbs.grow_to(end, 0)
  @local_hours.grow_to(end, 0)
  gather(
    listing,
    edit keys[start..run.start + run.size],
    edit @models[start..end],
    edit @versions[start..end],
    edit @batteries[start..end],
    edit @free_mbs[start..end],
    edit @local_hours[start..end],
  )

  // The sort isn't proved, and every law about a Fleet relies on its order.
  if not rise_from(max(start, 1), keys[..end]) { fail BadKeys {} }
}

spec fn rise_up_to(end: Int, numbers: [u64]) -> Bool {
  end <= numbers.size and every later in 0..end {
    every earlier in 0..later { numbers[earlier] < numbers[later] }
  }
}

simd fn rise_from(start: Size, numbers: [u64]) -> Bool {
  require start > 0
  claim if result and rise_up_to(min(start, numbers.size), numbers) {
    rise_up_to(numbers.size, numbers)
  }

  simd512.enable()

  for i in start..numbers.size {
    if numbers[i - 1] >= numbers[i] { return false }
  }

  true
}

// The keys to read are at the end of `keys`, and their phones' numbers are written from its start.
fn gather(
  listing: Listing,
  edit keys: [u64],
  edit models: [Model],
  edit versions: [u32],
  edit batteries: [Percent],
  edit free_mbs: [u32],
  edit local_hours: [Hour],
) {
  require keys.size >= models.size, versions.size == models.size, batteries.size == models.size
  require free_mbs.size == models.size, local_hours.size == models.size

  gap = keys.size - models.size
  for row in 0..models.size {
    keys.prefetch(gap + row + keys_ahead)
    if keys.get(gap + row + phones_ahead) is some(later) { listing.prefetch(later) }

    phone = listing.phone(keys[gap + row])
    keys[row] = phone.number
    models[row] = phone.model
    versions[row] = phone.version
    batteries[row] = phone.battery
    free_mbs[row] = phone.free_mb
    local_hours[row] = phone.local_hour
  }
}
