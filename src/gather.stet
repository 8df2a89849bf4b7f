// Builds a fleet from a list that's out of order, by copying its phones in the order of their keys.

part of fleet

// The list is read at random, so each phone is fetched this many rows before it's needed.
const phones_ahead = 64

// The keys are read in order, but from the cache of whichever core sorted them.
const keys_ahead = 512

// The rows that have been gathered so far. There's no column for their numbers, which overwrite the
// keys that have been used.
type Rows {
  models: List<Model>,
  versions: List<u32>,
  batteries: List<Percent>,
  free_mbs: List<u32>,
  local_hours: List<Hour>,
}
  claim @versions.size == @models.size
    and @batteries.size == @models.size
    and @free_mbs.size == @models.size
    and @local_hours.size == @models.size

spec fn Rows.phones(self, numbers: [u64]) -> [Phone] {
  range_list(0, @models.size).map(row => Phone {
    number: numbers.get(row) else 0,
    model: @models[row],
    version: @versions[row],
    battery: @batteries[row],
    free_mb: @free_mbs[row],
    local_hour: @local_hours[row],
  })
}

fn sort_into_columns(phones: [Phone], min_split_size: Size = 32_768) -> Fleet {
  require phones.size <= sort_keys.max_keys
  claim result.is_fleet_of(phones)

  var keys = phones.map(phone => phone.number)
  listing = Listing { phones, layout: sort_keys.make_keys(edit keys), min_split_size }
  var rows = Rows {
    models: with_room(phones.size),
    versions: with_room(phones.size),
    batteries: with_room(phones.size),
    free_mbs: with_room(phones.size),
    local_hours: with_room(phones.size),
  }

  prove listing.entries(keys) == phones
  conflicts = rows.sort_and_gather(listing, edit keys)
  spec gathered = rows.phones(keys)
  Rows { models, versions, batteries, free_mbs, local_hours } = take rows
  keys.truncate(models.size)
  var fleet = Fleet { numbers: keys, models, versions, batteries, free_mbs, local_hours }
  fleet.mark_conflicts(conflicts)
  proof marked_rows_give_fleet(fleet, gathered, conflicts, phones)

  // If most entries were repeats, a copy gives back the room that they would have taken.
  if fleet.size() < phones.size / 2 { copy fleet } else { fleet }
}

fn with_room<T>(count: Size) -> List<T> {
  claim result.is_empty()

  var column = List<T>()
  column.reserve_exact(count)
  column
}

// This core gathers the lowest eighth of the keys while others sort the next eighth, quarter and
// half. They don't help to gather, because moving the phones to their caches and the columns back
// costs more than it saves. This and its helpers return the numbers whose entries disagree.
fn Rows.sort_and_gather(edit self, listing: Listing, edit keys: [u64]) -> List<u64> {
  proved require @models.is_empty(), listing.are_keys(keys)
  claim @models.size <= keys.size, are_rows_for(@phones(keys), result, listing.entries(old keys))

  @add_halves(listing, edit keys, Rows.add_on_four, Listing.sort_on_four)
}

fn Rows.add_on_four(edit self, listing: Listing, edit keys: [u64]) -> List<u64> {
  proved require @models.is_empty(), listing.are_keys(keys)
  claim @models.size <= keys.size, are_rows_for(@phones(keys), result, listing.entries(old keys))

  @add_halves(listing, edit keys, Rows.add_on_two, Listing.sort_on_two)
}

fn Rows.add_on_two(edit self, listing: Listing, edit keys: [u64]) -> List<u64> {
  proved require @models.is_empty(), listing.are_keys(keys)
  claim @models.size <= keys.size, are_rows_for(@phones(keys), result, listing.entries(old keys))

  @add_halves(listing, edit keys, Rows.add_alone, Listing.sort_on_one)
}

fn Rows.add_alone(edit self, listing: Listing, edit keys: [u64]) -> List<u64> {
  proved require @models.is_empty(), listing.are_keys(keys)
  claim @models.size <= keys.size, are_rows_for(@phones(keys), result, listing.entries(old keys))

  sorted = listing.sort_on_one(edit keys)
  @add_runs(listing, edit keys, 0, sorted.runs)
  sorted.conflicts
}

inline fn Rows.add_halves(
  edit self,
  listing: Listing,
  edit keys: [u64],
  add_lower: pure fn(edit Rows, Listing, edit [u64]) -> List<u64>,
  sort_higher: pure fn(Listing, edit [u64]) -> Sorted,
) -> List<u64> {
  proved require @models.is_empty(), listing.are_keys(keys)
  claim @models.size <= keys.size, are_rows_for(@phones(keys), result, listing.entries(old keys))

  if keys.size < listing.min_split_size { return @add_alone(listing, edit keys) }

  middle = listing.split(edit keys)
  spec lower_entries = listing.entries(keys[..middle])
  spec higher_entries = listing.entries(keys[middle..])
  (lower_conflicts, sorted) = keys.edit_split(
    middle,
    (edit lower, edit higher) => parallel.both_complete(
      () => add_lower(edit self, listing, edit lower),
      () => sort_higher(listing, edit higher),
    ),
  )

  spec higher_rows = listing.entries(keys_in(sorted.runs, keys[middle..]))
  proof halves_give_rows(
    lower_entries,
    higher_entries,
    listing.entries(old keys),
    @phones(keys),
    higher_rows,
    lower_conflicts,
    sorted.conflicts,
  )
  @add_runs(listing, edit keys, middle, sorted.runs)
  lower_conflicts + sorted.conflicts
}

// The runs are those of `keys[start..]`.
fn Rows.add_runs(edit self, listing: Listing, edit keys: [u64], start: Size, runs: [Run]) {
  proved require @models.size <= start <= keys.size, are_runs_before(keys.size - start, runs)
  proved require listing.have_entries(keys_in(runs, keys[start..]))
  claim @models.size <= keys.size
  claim @phones(keys)
    == (old self).phones(old keys) + listing.entries(keys_in(runs, (old keys)[start..]))

  spec sorted = keys[start..]
  for at, run in runs {
    spec unread = if at < runs.size { start + runs[at].start } else { keys.size }

    invariant @models.size <= unread and keys[unread..] == (old keys)[unread..]

    // The rows so far are the entries of the runs that are done.
    invariant @phones(keys)
      == (old self).phones(old keys) + listing.entries(keys_in(runs[..at], sorted))

    moved = run.after(start)
    prove moved.keys(keys) == run.keys(sorted)
    @add_run(listing, edit keys, moved)
  }
}

fn Rows.add_run(edit self, listing: Listing, edit keys: [u64], run: Run) {
  proved require @models.size <= run.start, run.start + run.size <= keys.size
  proved require listing.have_entries(run.keys(keys))
  claim @models.size == old @models.size + run.size
  claim @phones(keys) == (old self).phones(old keys) + listing.entries(run.keys(old keys))
  claim keys[run.start + run.size..] == (old keys)[run.start + run.size..]

  start = @models.size
  end = start + run.size

  // Growing a run at a time leaves the new rows in the cache, ready to be written.
  @models.grow_to(end, 0)
  @versions.grow_to(end, 0)
  @batteries.grow_to(end, 0)
  @free_mbs.grow_to(end, 0)
  @local_hours.grow_to(end, 0)
  gather(
    listing,
    edit keys[start..run.start + run.size],
    edit @models[start..end],
    edit @versions[start..end],
    edit @batteries[start..end],
    edit @free_mbs[start..end],
    edit @local_hours[start..end],
  )
}

// The keys to read are at the end of `keys`, and their phones' numbers are written from its start.
fn gather(
  listing: Listing,
  edit keys: [u64],
  edit models: [Model],
  edit versions: [u32],
  edit batteries: [Percent],
  edit free_mbs: [u32],
  edit local_hours: [Hour],
) {
  require keys.size >= models.size, versions.size == models.size, batteries.size == models.size
  require free_mbs.size == models.size, local_hours.size == models.size
  proved require listing.have_entries(keys[keys.size - models.size..])
  claim every row in 0..models.size {
    listing.entry((old keys)[keys.size - models.size + row]) == Phone {
      number: keys[row],
      model: models[row],
      version: versions[row],
      battery: batteries[row],
      free_mb: free_mbs[row],
      local_hour: local_hours[row],
    }
  }

  gap = keys.size - models.size
  for row in 0..models.size {
    keys.prefetch(gap + row + keys_ahead)
    if keys.get(gap + row + phones_ahead) is some(later) { listing.prefetch(later) }

    phone = listing.phone(keys[gap + row])
    keys[row] = phone.number
    models[row] = phone.model
    versions[row] = phone.version
    batteries[row] = phone.battery
    free_mbs[row] = phone.free_mb
    local_hours[row] = phone.local_hour
  }
}
