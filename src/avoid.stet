// Turns --avoid and --avoid-together into the groups that a new job has to stay clear of.
import cli
import ./schedule { Group, Schedule }

// Each holds the names of jobs, with commas between them.
pub type Avoid =
  | each_of(names: Text)   // jobs A,B,...: never run at the same time as any one of them
  | together(names: Text)  // jobs A,B,...: never run while all of them are running at once

Avoid is cli.Cli {
  each_of as "--avoid JOBS", together as "--avoid-together JOBS"
}

// Returns the groups in the order that they were typed.
pub fn groups(existing: Schedule, options: [Avoid]) -> List<Group> {
  spec asked = options.flat_map(option => option.asked_names())
  claim if succeeds {
    result.size == asked.size and result.is_empty() == options.is_empty()
  }

  claim if succeeds {
    every at, group in result {
      group.names == asked[at] and group.is_drawn_from(existing.jobs)
    }
  }

  name_lists = options.flat_map(option => option.name_lists())
  prove name_lists == asked
  name_lists.map(names => existing.group_of(names))
}

fn Avoid.name_lists(self) -> List<List<Str>> {
  claim result.size > 0 and result == @asked_names()

  match self {
    :each_of(names) => names.split(',').map(name => [name])
    :together(names) => [names.split(',').list()]
  }
}

// The names in each group that the option asks for. Only claims use this.
pub spec fn Avoid.asked_names(self) -> [[[u8]]] {
  match self {
    :each_of(names) => names.parts(',').map(name => [name])
    :together(names) => [names.parts(',')]
  }
}
