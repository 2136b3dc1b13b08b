// Why the species' herds add up to the whole, for a flight and for a survey. The two differ in the
// type of their rows, and in the key by which herds are of one species.
import ../../share/sighting { Herd }
import ../../share/tally { Tally }

pub type Groups = Map<Text, List<Herd>>

// Whether each herd has a group, and each group has just the herds with its key.
pub spec fn is_grouping(groups: Groups, herds: [Herd], key: fn(Herd) -> Text) -> Bool {
  (every herd in herds { groups.has(key(herd)) })
    and every name, group in groups { identical(group, herds.filter(herd => key(herd) == name)) }
}

// The rows' herds add up to the whole, whoever saw them.
pub spec fn adds_up_to<Row>(rows: [Row], tally: fn(Row) -> Tally, whole: Tally) -> Bool {
  rows.sum(row => tally(row).shared) == whole.shared
    and rows.sum(row => tally(row).front_only) == whole.front_only
    and rows.sum(row => tally(row).rear_only) == whole.rear_only
}

pub proof fn rows_add_up<Row>(
  rows: [Row],
  tally: fn(Row) -> Tally,
  groups: Groups,
  herds: [Herd],
  key: fn(Herd) -> Text,
) {
  spec entries = groups.entry_list()

  require is_grouping(groups, herds, key) and rows.size == entries.size
  require every i, row in rows { tally(row) == Tally.of(entries[i].value) }

  claim adds_up_to(rows, tally, Tally.of(herds))

  counts_add_up(rows, row => tally(row).shared, groups, herds, key, herd => herd is :both(_, _))
  counts_add_up(
    rows,
    row => tally(row).front_only,
    groups,
    herds,
    key,
    herd => herd is :front_only(_),
  )
  counts_add_up(
    rows,
    row => tally(row).rear_only,
    groups,
    herds,
    key,
    herd => herd is :rear_only(_),
  )
}

proof fn counts_add_up<Row>(
  rows: [Row],
  count: fn(Row) -> Int,
  groups: Groups,
  herds: [Herd],
  key: fn(Herd) -> Text,
  is_counted: fn(Herd) -> Bool,
) {
  spec entries = groups.entry_list()

  require is_grouping(groups, herds, key) and rows.size == entries.size
  require every i, row in rows { count(row) == entries[i].value.count(is_counted) }

  claim rows.sum(count) == herds.count(is_counted)

  sum_by_groups(herds, key, groups, herd => Int(is_counted(herd)))
}
