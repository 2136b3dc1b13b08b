// What several tables share.
import fields
import extra/data_table

// Takes the place of an estimate or a rate that there isn't.
pub view TooFewShared() { <span class="muted">"Too few shared"</span> }

// A table's footer, which only shows if there's a second page. `label` names its buttons.
pub view Pager<T: fields.Fields + Owned + Copy>(table: data_table.table<T>, label: Str = "") {
  if table.page_count > 1 { <data_table.Footer table={table} label={label}/> }
}
