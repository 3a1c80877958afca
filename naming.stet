// Names a model's constant columns, and each component's strongest.

part of pca

// How much one column counts in a component, from -1 to 1.
pub data Loading { column: Text, weight: F64 }

// The names of the columns that were set aside as constant, in the table's order.
pub fn Model.constant_columns(self) -> List<Text> {
  claim every column in @columns {
    if column.is_constant { result.has(column.name) }
  }

  claim every name in result {
    any column in @columns { column.is_constant and column.name == name }
  }

  @columns.filter(column => column.is_constant).map(column => column.name)
}

// Names the `count` columns that weigh most in the component at `index`, strongest first. Ties go
// in the table's order. Constant columns are left out, so there may be fewer than `count`.
pub fn Model.strongest_columns(self, index: Size, count: Size) -> List<Loading> {
  require index < @components.size

  spec own = @components[index].weights
  claim result.size == min(count, @columns.count(column => not column.is_constant))

  // Each is a column that varied and hasn't been named yet, with its own weight.
  claim every place, loading in result {
    any at, column in @columns {
      is_left(column, result[..place])
        and loading.column == column.name
        and identical(loading.weight, own[at])
    }
  }

  // No column that's named later, or not at all, is stronger.
  claim every place, loading in result {
    every at, column in @columns {
      if is_left(column, result[..place]) { weights.matches(loading.weight, own[at]) }
    }
  }

  // A column is only passed over for a later one in the table if something that's left beats it.
  claim every place, loading in result {
    every at, column in @columns {
      if is_left(column, result[..place])
          and @columns[at + 1..].any(later => later.name == loading.column) {
        any other, rival in @columns {
          is_left(rival, result[..place]) and not weights.matches(own[at], own[other])
        }
      }
    }
  }

  (varying, strengths) = (@varying[..], @directions[index][..])
  ranked = weights.strongest_first(strengths, count)
  named = ranked.map(i => Loading { column: @columns[varying[i]].name, weight: strengths[i] })
  prove every place in 0..named.size {
    every i, at in varying {
      is_left(@columns[at], named[..place]) == not ranked[..place].has(i)
    }
  }

  prove every place in 0..named.size {
    every i, at in varying {
      if i < ranked[place] and is_left(@columns[at], named[..place]) {
        any other in varying {
          is_left(@columns[other], named[..place]) and not weights.matches(own[at], own[other])
        }
      }
    }
  }

  named
}

// Whether a column may still be named, after those in `named`.
spec fn is_left(column: Column, named: [Loading]) -> Bool {
  not column.is_constant and every loading in named { loading.column != column.name }
}
