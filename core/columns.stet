// The columns of a learned machine. The search knows only the examples' events, so its drafts are
// widened afterward with those that were only listed.

import ./drafts { Draft, Row }
import ./examples { is_made_of }

pub type Columns {
  // The examples' events and the listed ones, sorted together.
  pub readonly events: List<Text>,
  // The listed events that no example has.
  pub readonly unseen: List<Text>,
  // Each event's column in the search's drafts, or none if it's unseen.
  sources: List<Size?>,
}

// `seen` has the examples' events, already sorted.
pub fn Columns.new(seen: [Text], listed: [Text]) -> Columns {
  claim is_made_of(seen, result.events) and is_made_of(listed, result.events)
  claim every event in result.events { seen.has(event) or result.unseen.has(event) }
  claim every event in result.unseen { listed.has(event) and not seen.has(event) }
  claim if result.unseen.is_empty() { result.events == seen }

  var sources = Map<Text, Size>()
  for column, event in seen {
    invariant every name, _ in sources { seen.has(name) }
    invariant every name in seen[..column] { sources.has(name) }

    sources[event] = column
  }

  unseen = Set.of(listed).keys().filter(event => not sources.has(event))
  events: List<Text> = if unseen.is_empty() { seen } else { (seen + unseen).sorted() }
  Columns { sources: events.map(event => sources.get(event)), events, unseen }
}

// An unseen event's transitions are blank, except that a doomed row is never left.
pub fn Columns.widen(self, draft: Draft) -> Draft {
  claim result.rows.size == draft.rows.size

  rows = List.filled_by(draft.rows.size, state => {
    row = draft.rows[state]
    if_unseen: Size? = if row.label == :doomed { state } else { none }
    next = @sources.map(source => if source is some(column) { row.next[column] } else { if_unseen })
    Row { label: row.label, next }
  })

  Draft { rows }
}
