// Why the species' herds add up to the survey's.
part of pooling

spec fn is_grouping(groups: Groups, herds: [Herd]) -> Bool {
  (every herd in herds { groups.has(key_of(herd.species())) }) and every key, group in groups {
    identical(group, herds.filter(herd => key_of(herd.species()) == key))
  }
}

proof fn rows_add_up(rows: [PooledSpecies], herds: [Herd], groups: Groups, min_shared: MinShared) {
  spec entries = groups.entry_list()

  require is_grouping(groups, herds) and rows.size == entries.size
  require every i, row in rows { is_outcome_of(row.outcome, entries[i].value, min_shared) }

  claim adds_up_to(rows, Tally.of(herds))

  counts_add_up(rows, herds, groups, row => row.outcome.tally.shared, herd => herd is :both(_, _))
  counts_add_up(
    rows,
    herds,
    groups,
    row => row.outcome.tally.front_only,
    herd => herd is :front_only(_),
  )
  counts_add_up(
    rows,
    herds,
    groups,
    row => row.outcome.tally.rear_only,
    herd => herd is :rear_only(_),
  )
}

proof fn counts_add_up(
  rows: [PooledSpecies],
  herds: [Herd],
  groups: Groups,
  count: fn(PooledSpecies) -> Int,
  is_counted: fn(Herd) -> Bool,
) {
  spec entries = groups.entry_list()

  require is_grouping(groups, herds) and rows.size == entries.size
  require every i, row in rows { count(row) == entries[i].value.count(is_counted) }

  claim rows.sum(count) == herds.count(is_counted)

  sum_by_groups(herds, herd => key_of(herd.species()), groups, herd => Int(is_counted(herd)))
}

proof fn one_row_each(rows: [PooledSpecies], listed: [Species], groups: Groups) {
  spec entries = groups.entry_list()

  require every name in listed { groups.has(key_of(name)) }
  require rows.size == entries.size
  require every i, row in rows { key_of(row.species) == entries[i].key }

  claim has_row_for_each_species(rows, listed)
}
