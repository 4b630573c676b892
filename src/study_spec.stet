// What it means for a study to be as it was entered. Only claims use these. They share no helper
// with the code that builds a study, so that one slip can't change both.
part of study

// Whether it gives the stage's times, and a setting for just the quantity that the stage reads.
spec fn StageEntry.describes(self, stage: Stage) -> Bool {
  @name == stage.name
    and @delay_ms == stage.delay_ms
    and @breaker_ms == stage.breaker_ms
    and match stage.quantity {
      :frequency => @below_bar is none and @below_hz is some(hz) and identical(stage.below, hz)
      :pressure => @below_hz is none and @below_bar is some(bar) and identical(stage.below, bar)
    }
}

pub spec fn Case.lines_up_with(self, generators: [Generator], loads: [Load]) -> Bool {
  @generation_mw.size == generators.size
    and @load_mw.size == loads.size
    and @load_steam_t_per_h.size == loads.size
}

spec fn Case.is_as_entered(self, file: StudyFile, entry: CaseEntry) -> Bool {
  @lines_up_with(file.generators, file.loads)
    and @interlocks.is_for(file.loads, @load_mw)
    and @name == entry.name
    and identical(@process_steam_t_per_h, entry.process_steam_t_per_h)
    and identical(@boiler_max_t_per_h, entry.boiler_max_t_per_h else file.boiler.max_t_per_h)
    and (every at, generator in file.generators {
      identical(@generation_mw[at], entry.generation_mw.get(generator.name))
    })
    and every at, load in file.loads {
      @load_mw[at] == (entry.load_mw.get(load.name) else load.mw)
        and identical(
          @load_steam_t_per_h[at],
          entry.load_steam_t_per_h.get(load.name) else load.steam_t_per_h,
        )
    }
}

// Whether it has every load that the entry lists, on the stage that lists it, and no other load.
spec fn NamedTable.is_as_entered(self, file: StudyFile, entry: TableEntry) -> Bool {
  @name == entry.name
    and has_only_listed(@table, file, entry)
    and every stage_name, load_names in entry.shed {
      every name in load_names { sheds(@table, file, stage_name, name) }
    }
}

spec fn has_only_listed(table: Table, file: StudyFile, entry: TableEntry) -> Bool {
  table.stages_of.size == file.loads.size and every at, load in file.loads {
    every quantity: Quantity {
      if table.stages_of[at].on(quantity) is some(stage) {
        stage < file.stages.size
          and (file.stages[stage].below_bar is not none) == (quantity is :pressure)
          and entry.shed.get(file.stages[stage].name) is some(names)
          and names.has(load.name)
      }
    }
  }
}

spec fn sheds(table: Table, file: StudyFile, stage_name: Str, load_name: Str) -> Bool {
  table.stages_of.size == file.loads.size and any at, load in file.loads {
    load.name == load_name and any position, stage in file.stages {
      stage.name == stage_name and table.stages_of[at].has(position)
    }
  }
}
