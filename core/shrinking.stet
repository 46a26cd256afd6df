// Spends the caller's effort on finding the smallest drafts, and on ruling out smaller ones.

import ./automaton { Machine }
import ./drafts { Draft }
import ./prefix_tree { PrefixTree }
import ./search { Plan, Search }

// This many drafts of one size are enough to choose a suggestion from.
pub const enough_drafts = 16

pub type Findings {
  // Different drafts, all of the smallest size that was found.
  pub readonly drafts: List<Draft>,
  // Every smaller size is below the lower bound, or was searched to the end.
  pub readonly fewest_possible: Size,
  // Whether the drafts' own size was searched to the end too.
  pub readonly has_every_draft: Bool = false,
}
  claim every draft in @drafts { draft.rows.size == @drafts[0].rows.size }

// Whether the smallest size has just one draft, and there's just one way to complete it.
pub fn Findings.has_one_fit(self) -> Bool {
  @has_every_draft and @drafts is [only] and not only.has_blanks()
}

// Whether the drafts have the fewest states possible, and describe each solution of that size.
pub spec fn Findings.are_all(self, tree: PrefixTree) -> Bool {
  @drafts.size >= 1 and @drafts[0].rows.size == @fewest_possible and every machine: Machine {
    if machine.states.size <= @fewest_possible and tree.is_solved_by(machine) {
      @describes(machine, tree)
    }
  }
}

spec fn Findings.describes(self, machine: Machine, tree: PrefixTree) -> Bool {
  any draft in @drafts {
    draft.rows.size == @fewest_possible and draft.describes(machine, tree.events)
  }
}

// Whether no machine whose size is in `from..to` solves the tree.
pub spec fn no_size_solves(from: Int, to: Int, tree: PrefixTree) -> Bool {
  every machine: Machine {
    if from <= machine.states.size < to { not tree.is_solved_by(machine) }
  }
}

// An exhaustive search gets half of the effort. If that isn't enough, greedy searches get the rest,
// since they can still find a small machine where nothing can be ruled out.
pub fn shrink(edit search: Search, take first: Draft, lower_bound: Size, effort: Size) -> Findings {
  claim no_size_solves(lower_bound, result.fewest_possible, search.tree())
  claim result.fewest_possible >= lower_bound
  claim if result.has_one_fit() { result.are_all(search.tree()) }

  var findings = Findings { drafts: [first], fewest_possible: lower_bound }
  start = search.steps()
  findings.search_each_size(edit search, start + effort / 2)
  findings.search_with_detours(edit search, start + effort)
  findings
}

fn Findings.search_each_size(edit self, edit search: Search, max_steps: Int) {
  proved require not @has_every_draft
  claim if @has_every_draft { @are_all(search.tree()) }
  claim no_size_solves(old @fewest_possible, @fewest_possible, search.tree())
  claim @fewest_possible >= old @fewest_possible

  var plan = Plan { strategy: :exhaustive, max_states: @fewest_possible, max_steps }
  var outcome = search.first(plan)
  while outcome is :exhausted {
    // A search that misses nothing can only be exhausted if there's no solution of its size.
    invariant no_size_solves(@fewest_possible, plan.max_states, search.tree())
    invariant every machine: Machine {
      if plan.covers(machine, search.tree()) and search.tree().is_solved_by(machine) {
        search.has_not_missed(machine, outcome)
      }
    }

    if plan.max_states >= @size() { panic("a size was ruled out that has a draft") }
    plan.max_states += 1
    outcome = search.first(plan)
  }

  @fewest_possible = plan.max_states
  while outcome is :found(draft) {
    invariant every machine: Machine {
      if plan.covers(machine, search.tree()) and search.tree().is_solved_by(machine) {
        search.has_not_missed(machine, outcome) or @describes(machine, search.tree())
      }
    }

    // A draft of another size would replace those that were found, or be replaced by them.
    if draft.rows.size != plan.max_states { panic("the smaller sizes were ruled out") }
    @offer(draft)
    if @is_finished() { return }
    outcome = search.next(plan)
  }

  @has_every_draft = outcome is :exhausted
}

fn Findings.search_with_detours(edit self, edit search: Search, max_steps: Int) {
  claim if @has_every_draft { identical(self, old self) }

  var detours: Size = 1
  while not @is_finished() and search.steps() < max_steps {
    plan = Plan { strategy: :greedy(detours), max_states: @wanted_size(), max_steps }
    var outcome = search.first(plan)
    while outcome is :found(draft) {
      @offer(draft)
      if @wanted_size() < plan.max_states { break }
      outcome = search.next(plan)
    }

    if outcome is :exhausted { detours += 1 }
  }
}

pub fn Findings.size(self) -> Size { @drafts[0].rows.size }

// The most states that another draft can have and still be of use.
fn Findings.wanted_size(self) -> Size {
  if @drafts.size < enough_drafts { @size() } else { @size() - 1 }
}

fn Findings.is_finished(self) -> Bool { @has_every_draft or @wanted_size() < @fewest_possible }

fn Findings.offer(edit self, draft: Draft) {
  require draft.rows.size <= @size()

  if draft.rows.size < @size() { @drafts.clear() }
  @drafts.push_unique(draft)
}
