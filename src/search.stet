// Proposes tables to test. It starts from a few plain ones, and keeps trying small changes to the
// best table that it hasn't yet changed. Any table can be reached in that way, so with a large
// enough budget it tests them all.
import parallel
import ./barred { BarredLoads }
import ./equipment { Quantity, Stage }
import ./scenario
import ./shedding { Stages, Table }
import ./study { Study }
import ./trial { Trial }

pub type Budget = Int where it >= 1, "must be at least 1"

pub data Findings {
  trials: List<Trial>,  // The study's own tables come first, in their order.
  best: Size,
  tested: Size,  // How many different tables were tested.
  is_exhaustive: Bool,
  scenario_count: Size,
}

// There are many more swaps than moves, so a table's swaps wait until its moves have been tried.
type Change = moves | swaps

data Lead { trial: Size, change: Change }

// The positions of the stages that read one quantity.
data Kind { quantity: Quantity, stages: List<Size> }

// Leaves out a kind that the study has no stage of.
fn kinds_of(stages: [Stage]) -> List<Kind> {
  Quantity.all
    .map(quantity => Kind {
      quantity,
      stages: positions(stages.size).filter(at => stages[at].quantity == quantity),
    })
    .filter(kind => not kind.stages.is_empty())
}

type Search {
  budget: Budget,
  seen: Set<List<Stages>> = Set(),
  untested: List<Table> = [],
  is_cut_short: Bool = false,
  // The study's, which each table inherits from the one it came from.
  barred: ProofOnly<BarredLoads>,
}
  claim every table in @untested { table.barred == @barred }

// The study's own tables are all tested, even if there are more of them than the budget.
pub fn explore(mill: Study, budget: Budget) -> Findings {
  claim every tested in result.trials { tested.table.spares(mill.barred) }

  // Each score comes from running that table on every scenario but the blackouts.
  claim every tested in result.trials {
    identical(tested, trial.of_table(mill, scenario.required_of(mill.cases), tested.table))
  }

  claim every tested in result.trials {
    (tested.failed == 0) == trial.survives_all(mill, tested.table)
  }

  claim result.scenario_count == scenario.required_of(mill.cases).size
  claim result.trials.size >= mill.tables.size
  claim every at, named in mill.tables { identical(result.trials[at].table, named.table) }

  claim result.best < result.trials.size
  claim every tested in result.trials { result.trials[result.best].failed <= tested.failed }
  claim every tested in result.trials {
    if tested.failed == 0 {
      result.trials[result.best].failed == 0
        and result.trials[result.best].disruption <= tested.disruption
    }
  }

  scenarios = scenario.required_of(mill.cases)
  var search = Search {
    budget,
    untested: mill.tables.map(named => named.table),
    barred: proof_only(mill.barred),
  }

  for named in mill.tables { _ = search.seen.add(named.table.stages_of) }
  kinds = kinds_of(mill.stages)
  search.propose_starts(mill, kinds)

  var trials = List<Trial>(), leads = Heap<Lead>()
  loop {
    invariant every tested in trials { tested.table.barred == mill.barred }

    invariant every tested in trials {
      (tested.failed == 0) == trial.survives_all(mill, tested.table)
    }

    invariant if trials.is_empty() {
      every at, named in mill.tables { identical(search.untested[at], named.table) }
    } else {
      trials.size >= mill.tables.size
        and every at, named in mill.tables { identical(trials[at].table, named.table) }
    }

    tables = replace(edit search.untested, [])
    for tested in take parallel.map(tables, table => trial.of_table(mill, scenarios, table)) {
      trials.push(tested)
      leads.push(Lead { trial: trials.size - 1, change: :moves }, (a, b) => is_ahead(trials, a, b))
    }

    if search.is_cut_short { break }
    lead = leads.pop((a, b) => is_ahead(trials, a, b)) else break
    match lead.change {
      :moves => {
        for kind in kinds { search.propose_moves(trials[lead.trial].table, kind) }
        leads.push(Lead { ..lead, change: :swaps }, (a, b) => is_ahead(trials, a, b))
      }
      :swaps => {
        for kind in kinds {
          search.propose_swaps(trials[lead.trial].table, kind.quantity)
        }
      }
    }
  }

  best = trial.best_of(trials)
  Findings {
    trials,
    best,
    tested: search.seen.size,
    is_exhaustive: not search.is_cut_short,
    scenario_count: scenarios.size,
  }
}

fn is_ahead(trials: [Trial], a: Lead, b: Lead) -> Bool {
  if trials[a.trial].is_better_than(trials[b.trial]) { return true }
  a.trial < b.trial and not trials[b.trial].is_better_than(trials[a.trial])
}

fn Search.propose(edit self, table: Table) {
  proved require table.barred == @barred

  if @seen.has(table.stages_of) { return }
  if @seen.size >= @budget {
    @is_cut_short = true
    return
  }

  _ = @seen.add(table.stages_of)
  @untested.push(table)
}

// The tables that an engineer would try first: nothing, and then more and more of the loads with
// the lowest weights, either spread over the stages or all on the one that acts first. They go on
// the frequency stages, and then on the pressure stages as well.
fn Search.propose_starts(edit self, mill: Study, kinds: [Kind]) {
  proved require @barred == mill.barred
  claim (old @untested).is_prefix_of(@untested)

  @propose(Table.empty(mill.barred))
  if kinds.is_empty() { return }

  loads = sheddable(Table.empty(mill.barred)).sorted_by(at => mill.loads[at].weight)
  for count in 1..=loads.size {
    for is_spread in [true, false] {
      var table = Table.empty(mill.barred)
      for kind in kinds {
        stages = kind.stages.sorted_by(at => (-mill.stages[at].below, mill.stages[at].delay_ms))
        stage_count = if is_spread { stages.size } else { 1 }
        for rank, load in loads[..count] {
          place(edit table, load, kind.quantity, stages[rank * stage_count / count])
        }

        @propose(table)
      }
    }
  }
}

// Puts one load on another stage of this kind, or takes it off them.
fn Search.propose_moves(edit self, table: Table, kind: Kind) {
  proved require table.barred == @barred

  for load in sheddable(table) {
    for at in 0..=kind.stages.size {
      if @is_cut_short { return }
      var moved = table
      place(edit moved, load, kind.quantity, kind.stages.get(at))
      @propose(moved)
    }
  }
}

// Has two loads change places on the stages that read this quantity.
fn Search.propose_swaps(edit self, table: Table, quantity: Quantity) {
  proved require table.barred == @barred

  loads = sheddable(table)
  for at, one in loads {
    for other in loads[..at] {
      if @is_cut_short { return }
      var swapped = table
      place(edit swapped, one, quantity, table.stages_of[other].on(quantity))
      place(edit swapped, other, quantity, table.stages_of[one].on(quantity))
      @propose(swapped)
    }
  }
}

fn positions(count: Size) -> List<Size> { List.filled_by(count, at => at) }

fn sheddable(table: Table) -> List<Size> {
  positions(table.stages_of.size).filter(load => not table.barred.has(load))
}

fn place(edit table: Table, load: Size, quantity: Quantity, stage: Size?) {
  table.assign(load, quantity, stage) catch _ {
    panic("the search only moves loads that aren't barred")
  }
}
