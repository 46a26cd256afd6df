// A depth-first search through the ways of merging a prefix tree.

part search_proof

import ./automaton { Machine }
import ./drafts { Draft }
import ./merging { Checkpoint, Merger, Snapshot, has_room }
import ./placement { Placement }
import ./prefix_tree { PrefixTree }
import ./solutions { agrees_with }

type Move = merge_into(u32) | promote

// A frontier node, and the moves that are left to try for it, with the most promising last.
data Choice { node: u32, checkpoint: Checkpoint, moves: List<Move>, detours: Int }

// A greedy search always decides the busiest frontier node next. It takes at most so many detours
// on the way to a draft, where a detour is passing over the most promising move that's left.
//
// An exhaustive search tries every move. It decides the node with the fewest moves next, which
// takes longer to find but cuts off hopeless branches much sooner.
//
// A search for drafts that are unlike a machine is exhaustive too, but skips those of the plan's
// size that only repeat its states. Their number can double with each transition into one state.
pub type Strategy = greedy(Size) | exhaustive | unlike(Placement)

// `max_steps` limits `Search.steps`, which counts earlier searches too.
pub data Plan { strategy: Strategy, max_states: Size, max_steps: Int }

// Whether a search by this plan has to come across the machine, if it's a solution.
pub spec fn Plan.covers(self, machine: Machine, tree: PrefixTree) -> Bool {
  machine.states.size <= @max_states and match @strategy {
    :greedy(_) => false
    :exhaustive => true
    :unlike(placement) =>
      placement.is_comparable(machine, tree) and not agrees_with(machine, placement.machine)
  }
}

pub type Outcome = found(Draft) | exhausted | out_of_effort

pub type Search { merger: Merger, start: Checkpoint, event_count: Size, choices: List<Choice> = [] }
  claim every machine: Machine {
    if @start.snapshot.tree.is_solved_by(machine) { @start.snapshot.allows(machine) }
  }
  claim @event_count == @start.snapshot.tree.events.size
  // It can always back up to the start or to any choice, and from there to any earlier one.
  claim @merger.snapshot().follows(@start.snapshot)
  claim every choice in @choices {
    @merger.snapshot().follows(choice.checkpoint.snapshot)
      and choice.checkpoint.snapshot.follows(@start.snapshot)
  }
  claim every j in 0..@choices.size {
    every i in 0..j {
      @choices[j].checkpoint.snapshot.follows(@choices[i].checkpoint.snapshot)
    }
  }

pub spec fn Search.tree(self) -> PrefixTree { @start.snapshot.tree }

// Whether a move that's still to be tried leads to the machine.
pub spec fn Search.is_ahead(self, machine: Machine) -> Bool {
  any choice in @choices { choice.leads_to(machine) }
}

// The machine was just found, or else it's still ahead.
pub spec fn Search.has_not_missed(self, machine: Machine, outcome: Outcome) -> Bool {
  match outcome {
    :found(draft) => draft.describes(machine, @tree().events) or @is_ahead(machine)
    :out_of_effort => @is_ahead(machine)
    :exhausted => false
  }
}

pub fn Search.new(tree: PrefixTree) -> Search {
  claim identical(result.tree(), tree)

  merger = Merger.new(tree)
  Search { start: merger.checkpoint(), merger, event_count: tree.events.size }
}

// All the steps that it has taken since it was made.
pub fn Search.steps(self) -> Int { @merger.steps }

// Starts over, and looks for the first draft that the plan allows.
pub fn Search.first(edit self, plan: Plan) -> Outcome {
  require plan.max_states >= 1
  claim every machine: Machine {
    if plan.covers(machine, @tree()) and @tree().is_solved_by(machine) {
      @has_not_missed(machine, result)
    }
  }

  @merger.back_up(@start)
  @choices.clear()
  if @open_choice(0, plan) { @next(plan) } else { :found(@merger.draft(@event_count)) }
}

// Looks for another draft, by the plan that `first` was given.
pub fn Search.next(edit self, plan: Plan) -> Outcome {
  claim every machine: Machine {
    if plan.covers(machine, @tree()) and (old self).is_ahead(machine) {
      @has_not_missed(machine, result)
    }
  }

  loop {
    invariant every machine: Machine {
      if plan.covers(machine, @tree()) and (old self).is_ahead(machine) { @is_ahead(machine) }
    }

    edit choice = @choices.last() else return :exhausted
    if plan.strategy is :greedy(max_detours) and choice.detours > max_detours {
      choice.moves.clear()
    }

    move = choice.moves.pop() else {
      _ = @choices.pop()
      continue
    }

    if @merger.steps > plan.max_steps {
      choice.moves.push(move)
      return :out_of_effort
    }

    @merger.back_up(choice.checkpoint)
    match move {
      :merge_into(state) => _ = @merger.merge(choice.node, state) else panic("it was tried before")
      :promote => @merger.promote(choice.node)
    }

    detours = choice.detours
    choice.detours += 1
    if not @open_choice(detours, plan) { return :found(@merger.draft(@event_count)) }
  }
}

// Returns false if the states are a draft to offer. It opens no choice on a branch that it skips.
fn Search.open_choice(edit self, detours: Int, plan: Plan) -> Bool {
  claim identical(@merger.snapshot(), old @merger.snapshot())
  claim every machine: Machine {
    if (old self).is_ahead(machine) { @is_ahead(machine) }
  }

  claim every machine: Machine {
    if result and plan.covers(machine, @tree()) and @merger.snapshot().allows(machine) {
      @is_ahead(machine)
    }
  }

  spec snapshot = @merger.snapshot()
  var frontier = @merger.frontier()
  if plan.strategy is :unlike(placement)
      and @merger.states.size == plan.max_states
      and @merger.only_repeats(placement) is some(undecided) {
    stray = @stray_node(undecided, placement, plan.max_steps) else return true
    frontier = [stray]
  }

  var node = frontier.max_by(each => @merger.weight(each)) else return false
  var merges = @possible_merges(node, @merger.states.size)
  var moves: List<Move> = if @merger.states.size < plan.max_states { [:promote] } else { [] }
  if plan.strategy is not :greedy(_) {
    frontier.sort_by(each => -@merger.weight(each))
    for other in frontier {
      // A list of merges that was cut short is never the shorter one, so it's never kept.
      invariant are_all_merges(merges, node, snapshot.states, snapshot)

      // Deciding any node keeps the search complete, so it's safe to stop looking for a better one.
      if moves.size + merges.size <= 1 or @merger.steps > plan.max_steps { break }
      if other == node { continue }
      fewer = @possible_merges(other, merges.size)
      if fewer.size < merges.size { (node, merges) = (other, fewer) }
    }
  }

  merges.sort_by(merge => merge.evidence)
  for merge in merges { moves.push(:merge_into(merge.state)) }

  choice = Choice { node, checkpoint: @merger.checkpoint(), moves, detours }

  // Stating these first keeps the next step quick.
  proof {
    prove are_all_merges(merges, node, snapshot.states, snapshot)
    prove every merge in merges { choice.moves.has(:merge_into(merge.state)) }
    prove snapshot.states.size >= plan.max_states or choice.moves.has(:promote)
  }

  prove every machine: Machine {
    if plan.covers(machine, @tree()) and snapshot.allows(machine) { choice.leads_to(machine) }
  } by {
    some_move_suits(choice, merges, plan.max_states, machine)
  }

  @choices.push(choice)
  true
}

// A node that can merge into a state that the placement keeps it apart from. If there's none now,
// there won't be one further down this branch. A merge never makes another one possible, and the
// frontier can't grow once each state has all its transitions.
fn Search.stray_node(edit self, frontier: [u32], placement: Placement, max_steps: Int) -> u32? {
  claim identical(@merger.snapshot(), old @merger.snapshot())
  claim every other: Machine {
    if result is none and @merger.snapshot().allows(other) {
      every node in frontier { @merger.snapshot().keeps_in_place(other, placement, node) }
    }
  }

  for node in frontier {
    // Deciding any node keeps the search complete, so it's safe to stop here too.
    if @merger.steps > max_steps { return node }
    merges = @possible_merges(node, @merger.states.size)
    if merges.any(merge => placement.states[merge.state] != placement.states[node]) { return node }
  }

  none
}

data Merge { state: u32, evidence: Size }

// Stops once it has found `enough`. The oldest state comes last, so that it wins a tie.
fn Search.possible_merges(edit self, node: u32, enough: Size) -> List<Merge> {
  claim identical(@merger.snapshot(), old @merger.snapshot())
  claim if result.size < enough or enough == @merger.states.size {
    are_all_merges(result, node, @merger.states, @merger.snapshot())
  }

  spec snapshot = @merger.snapshot()
  var merges = List<Merge>()
  for at in reverse 0..@merger.states.size {
    invariant identical(@merger.snapshot(), snapshot)
    invariant are_all_merges(merges, node, @merger.states[at..], snapshot)

    state = @merger.states[at]
    if @merger.try_merge(node, state) is some(evidence) { merges.push(Merge { state, evidence }) }
    if merges.size == enough { break }
  }

  merges
}
