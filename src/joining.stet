// Turns each --join into the group or the pool that a new job becomes a member of.
import ./constraint { Constraint, JoinedPool }
import ./loads { Load }
import ./schedule { Mistake, Schedule }

// What follows --join.
pub data Join { name: Text, load: Load? }

pub fn Join.parse(text: Str) -> Join {
  (name, digits) = text.cut(':')
  Join { name, load: digits.map(load => schedule.parse_load("--join {name}: the load", load)) }
}

pub fn join_all(existing: Schedule, texts: [Text]) -> List<Constraint> {
  claim if succeeds {
    result.size == texts.size and every at, text in texts {
      is_joined(existing, text, result[at]) and result[at].is_drawn_from(existing.jobs)
    }
  }

  var joined = List<Constraint>()
  for text in texts {
    join = Join.parse(text)
    constraint = join.constraint(existing)
    if constraint is :pool(_)
        and joined.any(earlier => earlier is :pool(one) and one.pool.name == join.name) {
      fail Mistake { message: "the pool '{join.name}' is joined twice" }
    }

    joined.push(constraint)
  }

  joined
}

fn Join.constraint(self, existing: Schedule) -> Constraint {
  match existing.limit_named(@name) {
    :group(group) => {
      if @load is not none {
        fail Mistake { message: "'{@name}' is a group, so it takes no load" }
      }

      :group(group)
    }
    :pool(pool) => {
      load = @load else 1
      if load > pool.capacity {
        fail Mistake {
          message: "the pool '{@name}' holds {pool.capacity}, so it can't take a load of {load}",
        }
      }

      :pool(JoinedPool { pool, load })
    }
  }
}

// It's the schedule's group or pool of that name, and for a pool, with the load that was given.
pub spec fn is_joined(existing: Schedule, text: Text, joined: Constraint) -> Bool {
  Join.parse(text) returns join and existing.limits.get(join.name) is some(named) and match named {
    :group(group) => join.load is none and joined is :group(one) and one == group
    :pool(pool) => joined is :pool(one) and one.pool == pool and one.load == (join.load else 1)
  }
}
