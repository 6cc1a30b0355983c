// Turns each --join into the group or the pool that a new job becomes a member of.
import ./loads { Load, Pool }
import ./schedule { Limit, Mistake, Schedule }

// What follows --join.
pub data Join { name: Text, load: Load? }

pub fn Join.parse(text: Str) -> Join {
  (name, digits) = text.cut(':')
  Join { name, load: digits.map(load => schedule.parse_load("--join {name}: the load", load)) }
}

pub fn join_all(existing: Schedule, texts: [Text]) -> List<Limit> {
  claim if succeeds {
    result.size == texts.size and every at, text in texts {
      is_joined(existing, text, result[at]) and result[at].is_drawn_from(existing.jobs)
    }
  }

  var joined = List<Limit>()
  for text in texts {
    join = Join.parse(text)
    limit = join.limit(existing)
    if limit is :pool(_)
        and joined.any(earlier => earlier is :pool(pool) and pool.name == join.name) {
      fail Mistake { message: "the pool '{join.name}' is joined twice" }
    }

    joined.push(limit)
  }

  joined
}

fn Join.limit(self, existing: Schedule) -> Limit {
  match existing.limit_named(@name) {
    :group(group) => {
      if @load is not none {
        fail Mistake { message: "'{@name}' is a group, so it takes no load" }
      }

      :group(group)
    }
    :pool(pool) => {
      load = @load else 1
      if load > pool.capacity {
        fail Mistake {
          message: "the pool '{@name}' holds {pool.capacity}, so it can't take a load of {load}",
        }
      }

      :pool(Pool { ..pool, capacity: pool.capacity - load })
    }
  }
}

// A group is joined as it is. In a pool, the new job's load comes off what the members may take.
pub spec fn is_joined(existing: Schedule, text: Text, joined: Limit) -> Bool {
  Join.parse(text) returns join and existing.limits.get(join.name) is some(named) and match named {
    :group(_) => join.load is none and joined == named
    :pool(pool) => joined is :pool(left)
      and left.name == pool.name
      and left.members == pool.members
      and left.capacity + (join.load else 1) == pool.capacity
  }
}
