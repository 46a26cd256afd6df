// A depth-first search through the ways of merging a prefix tree.

part search_proof, search_unlike

import ./automaton { Machine }
import ./drafts { Draft }
import ./merging { Checkpoint, Merger, Snapshot, has_room }
import ./placement { Placement }
import ./prefix_tree { PrefixTree }
import ./solutions { agrees_with }

type Move = merge_into(u32) | promote

// A frontier node, and the moves that are left to try for it, with the most promising last.
data Choice { node: u32, checkpoint: Checkpoint, moves: List<Move>, detours: Int }

// A greedy search always decides the busiest frontier node next. It takes at most so many detours
// on the way to a draft, where a detour is passing over the most promising move that's left.
//
// An exhaustive search tries every move. It decides the node with the fewest moves next, which
// takes longer to find but cuts off hopeless branches much sooner.
//
// A search for drafts that are unlike a machine is exhaustive too, but skips those of the plan's
// size that only repeat its states. Their number can double with each transition into one state.
pub type Strategy = greedy(Size) | exhaustive | unlike(Placement)

// `max_steps` limits `Search.steps`, which counts earlier searches too.
pub data Plan { strategy: Strategy, max_states: Size, max_steps: Int }

// Whether a search by this plan has to come across the machine, if it's a solution.
pub spec fn Plan.covers(self, machine: Machine, tree: PrefixTree) -> Bool {
  machine.states.size <= @max_states and match @strategy {
    :greedy(_) => false
    :exhaustive => true
    :unlike(placement) =>
      placement.is_comparable(machine, tree) and not agrees_with(machine, placement.machine)
  }
}

pub type Outcome = found(Draft) | exhausted | out_of_effort

pub type Search { merger: Merger, start: Checkpoint, event_count: Size, choices: List<Choice> = [] }
  claim every machine: Machine {
    if @start.snapshot.tree.is_solved_by(machine) { @start.snapshot.allows(machine) }
  }
  claim @event_count == @start.snapshot.tree.events.size
  // It can always back up to the start or to any choice, and from there to any earlier one.
  claim @merger.snapshot().follows(@start.snapshot)
  claim every choice in @choices {
    @merger.snapshot().follows(choice.checkpoint.snapshot)
      and choice.checkpoint.snapshot.follows(@start.snapshot)
  }
  claim every j in 0..@choices.size {
    every i in 0..j {
      @choices[j].checkpoint.snapshot.follows(@choices[i].checkpoint.snapshot)
    }
  }

pub spec fn Search.tree(self) -> PrefixTree { @start.snapshot.tree }

// Whether a move that's still to be tried leads to the machine.
pub spec fn Search.is_ahead(self, machine: Machine) -> Bool {
  any choice in @choices { choice.leads_to(machine) }
}

// The machine was just found, or else it's still ahead.
pub spec fn Search.has_not_missed(self, machine: Machine, outcome: Outcome) -> Bool {
  match outcome {
    :found(draft) => draft.describes(machine, @tree().events) or @is_ahead(machine)
    :out_of_effort => @is_ahead(machine)
    :exhausted => false
  }
}

pub fn Search.new(tree: PrefixTree) -> Search {
  claim identical(result.tree(), tree)

  merger = Merger.new(tree)
  Search { start: merger.checkpoint(), merger, event_count: tree.events.size }
}

// All the steps that it has taken since it was made.
pub fn Search.steps(self) -> Int { @merger.steps }

// Starts over, and looks for the first draft that the plan allows.
pub fn Search.first(edit self, plan: Plan) -> Outcome {
  require plan.max_states >= 1
  claim every machine: Machine {
    if plan.covers(machine, @tree()) and @tree().is_solved_by(machine) {
      @has_not_missed(machine, result)
    }
  }

  @merger.back_up(@start)
  @choices.clear()
  match @enter_branch(0, plan) {
    :opened | :skipped => @next(plan)
    :complete => :found(@merger.draft(@event_count))
  }
}

// Looks for another draft, by the plan that `first` was given.
pub fn Search.next(edit self, plan: Plan) -> Outcome {
  claim every machine: Machine {
    if plan.covers(machine, @tree()) and (old self).is_ahead(machine) {
      @has_not_missed(machine, result)
    }
  }

  loop {
    invariant every machine: Machine {
      if plan.covers(machine, @tree()) and (old self).is_ahead(machine) { @is_ahead(machine) }
    }

    edit choice = @choices.last() else return :exhausted
    if plan.strategy is :greedy(max_detours) and choice.detours > max_detours {
      choice.moves.clear()
    }

    move = choice.moves.pop() else {
      _ = @choices.pop()
      continue
    }

    if @merger.steps > plan.max_steps {
      choice.moves.push(move)
      return :out_of_effort
    }

    @merger.back_up(choice.checkpoint)
    match move {
      :merge_into(state) => _ = @merger.merge(choice.node, state) else panic("it was tried before")
      :promote => @merger.promote(choice.node)
    }

    detours = choice.detours
    choice.detours += 1
    if @enter_branch(detours, plan) == :complete { return :found(@merger.draft(@event_count)) }
  }
}

type Branch =
  | opened    // A choice was opened for one of its nodes.
  | skipped   // It leads to no draft that the plan wants.
  | complete  // No node is left to decide, so the states are a draft.

// Looks at the branch that the moves so far have led to.
fn Search.enter_branch(edit self, detours: Int, plan: Plan) -> Branch {
  claim identical(@merger.snapshot(), old @merger.snapshot())
  claim every machine: Machine {
    if (old self).is_ahead(machine) { @is_ahead(machine) }
  }

  claim every machine: Machine {
    if result != :complete
        and plan.covers(machine, @tree())
        and @merger.snapshot().allows(machine) {
      @is_ahead(machine)
    }
  }

  var frontier = @merger.frontier()
  if plan.strategy is :unlike(placement) {
    frontier = @narrow_to_unlike(frontier, placement, plan) else return :skipped
  }

  candidate = @pick_node(frontier, plan) else return :complete
  @open_choice(candidate, detours, plan)
  :opened
}

// A frontier node, and all the merges that are possible for it.
data Candidate { node: u32, merges: List<Merge> }

// Returns none if the frontier is empty.
fn Search.pick_node(edit self, take frontier: List<u32>, plan: Plan) -> Candidate? {
  claim identical(@merger.snapshot(), old @merger.snapshot())
  claim if result is some(picked) { picked.has_all_merges(@merger.snapshot()) }

  node = try frontier.max_by(each => @merger.weight(each))
  busiest = Candidate { node, merges: @possible_merges(node, @merger.states.size) }
  match plan.strategy {
    :greedy(_) => busiest
    :exhaustive | :unlike(_) => @with_fewest_moves(frontier, busiest, plan)
  }
}

// Of the nodes that tie, it's the busiest.
fn Search.with_fewest_moves(
  edit self,
  take frontier: List<u32>,
  take busiest: Candidate,
  plan: Plan,
) -> Candidate {
  proved require busiest.has_all_merges(@merger.snapshot())
  claim identical(@merger.snapshot(), old @merger.snapshot())
  claim result.has_all_merges(@merger.snapshot())

  spec snapshot = @merger.snapshot()
  promotions = if @can_promote(plan) { 1 } else { 0 }
  var best = busiest
  frontier.sort_by(each => -@merger.weight(each))
  for node in frontier {
    invariant identical(@merger.snapshot(), snapshot)

    // A list of merges that was cut short is never the shorter one, so it's never kept.
    invariant best.has_all_merges(snapshot)

    // Deciding any node keeps the search complete, so it's safe to stop looking for a better one.
    if promotions + best.merges.size <= 1 or @merger.steps > plan.max_steps { break }
    if node == best.node { continue }
    merges = @possible_merges(node, best.merges.size)
    if merges.size < best.merges.size { best = Candidate { node, merges } }
  }

  best
}

fn Search.can_promote(self, plan: Plan) -> Bool { @merger.states.size < plan.max_states }

// The merge with the most evidence will be tried first, and a new state last.
fn Search.open_choice(edit self, take candidate: Candidate, detours: Int, plan: Plan) {
  proved require candidate.has_all_merges(@merger.snapshot())
  claim identical(@merger.snapshot(), old @merger.snapshot())
  claim every machine: Machine {
    if (old self).is_ahead(machine) { @is_ahead(machine) }
  }

  claim every machine: Machine {
    if machine.states.size <= plan.max_states and @merger.snapshot().allows(machine) {
      @is_ahead(machine)
    }
  }

  spec snapshot = @merger.snapshot()
  var moves: List<Move> = if @can_promote(plan) { [:promote] } else { [] }
  candidate.merges.sort_by(merge => merge.evidence)
  for merge in candidate.merges { moves.push(:merge_into(merge.state)) }

  choice = Choice { node: candidate.node, checkpoint: @merger.checkpoint(), moves, detours }

  // Stating these first keeps the next step quick.
  proof {
    prove candidate.has_all_merges(snapshot)
    prove every merge in candidate.merges { choice.moves.has(:merge_into(merge.state)) }
    prove snapshot.states.size >= plan.max_states or choice.moves.has(:promote)
  }

  prove every machine: Machine {
    if machine.states.size <= plan.max_states and snapshot.allows(machine) {
      choice.leads_to(machine)
    }
  } by {
    some_move_suits(choice, candidate.merges, plan.max_states, machine)
  }

  @choices.push(choice)
}

data Merge { state: u32, evidence: Size }

// Stops once it has found `enough`. The oldest state comes last, so that it wins a tie.
fn Search.possible_merges(edit self, node: u32, enough: Size) -> List<Merge> {
  claim identical(@merger.snapshot(), old @merger.snapshot())
  claim if result.size < enough or enough == @merger.states.size {
    are_all_merges(result, node, @merger.states, @merger.snapshot())
  }

  spec snapshot = @merger.snapshot()
  var merges = List<Merge>()
  for at in reverse 0..@merger.states.size {
    invariant identical(@merger.snapshot(), snapshot)
    invariant are_all_merges(merges, node, @merger.states[at..], snapshot)

    state = @merger.states[at]
    if @merger.try_merge(node, state) is some(evidence) { merges.push(Merge { state, evidence }) }
    if merges.size == enough { break }
  }

  merges
}
