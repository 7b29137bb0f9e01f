// Every union of some sets of tables.
import ./tables { TableSet, set_count }

pub type Unions { pub readonly sets: List<TableSet>, is_listed: [Bool; set_count] }
  claim is_closed(@sets) and agree(@sets, @is_listed)

pub spec fn is_closed(sets: [TableSet]) -> Bool {
  sets.has(TableSet {}) and every a in sets {
    every b in sets { sets.has(a.union(b)) }
  }
}

spec fn agree(sets: [TableSet], is_listed: [Bool; set_count]) -> Bool {
  every set: TableSet { is_listed[set.bits] == sets.has(set) }
}

pub fn Unions.new() -> Unions {
  var is_listed = [false; set_count]
  is_listed[0] = true
  Unions { sets: [TableSet {}], is_listed }
}

pub fn Unions.add(edit self, tables: TableSet) {
  claim @sets.has(tables)
  claim every set in old @sets { @sets.has(set) }

  if @is_listed[tables.bits] { return }
  spec before = @sets
  for at in 0..@sets.size {
    invariant agree(@sets, @is_listed)
      and @sets.size >= before.size
      and @sets[..before.size] == before
    invariant every set in before[..at] { @sets.has(set.union(tables)) }
    invariant every set in @sets {
      before.has(set) or any part in before { set == part.union(tables) }
    }

    union = @sets[at].union(tables)
    if not @is_listed[union.bits] { @sets.push(union) }
    @is_listed[union.bits] = true
  }

  prove every a in before {
    every b in before { @sets.has(a.union(b).union(tables)) }
  }

  prove every a: TableSet {
    every b: TableSet {
      a.union(b.union(tables)) == a.union(b).union(tables)
        and a.union(tables).union(b) == a.union(b).union(tables)
        and a.union(tables).union(b.union(tables)) == a.union(b).union(tables)
    }
  }
}
