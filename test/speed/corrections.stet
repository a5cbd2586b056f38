// Times taking back and overruling. They build the collection again, so the baseline is recording
// it.
import apart { Groups }
import random
import ./timing { Said, span, verify_correction }

pub fn verify_all(edit rng: random.Rng) {
  ladder()
  restrictions_on_one_key()
  repeated_clash()
  late_separations(edit rng)
  nothing_in_the_way()
}

// Returns how many statements went, or none if it was refused.
fn overrule(edit groups: Groups<Int, Int>, statement: Said, protected: [Said] = []) -> Int? {
  report = groups.overrule(statement, protected) catch _ { return none }
  report.removed.size
}

fn take_back(edit groups: Groups<Int, Int>, statements: [Said]) -> Int? {
  report = groups.take_back(statements) catch _ { return none }
  report.removed.size
}

// Two long chains are merged at every step, and each of those merges is in the way.
fn ladder() {
  length = 50_000
  var statements: List<Said> = List.filled_by(length, key => :same(key, key + 1))
  for key in 0..length { statements.push(:same(-1 - key, -2 - key)) }
  for key in 0..=length { statements.push(:same(key, -1 - key)) }
  for count in [0, 2 * length] {
    verify_correction("overruling with {count} protected", statements, (edit groups) => {
      if overrule(edit groups, :different(0, -1), statements[..count]) != length + 1 {
        panic("the wrong merges went")
      }
    })
  }

  for count in [1, statements.size] {
    verify_correction("taking back {count} merges", statements, (edit groups) => {
      if take_back(edit groups, statements[..count]) != count { panic("the wrong merges went") }
    })
  }
}

// Many restrictions on one key are taken back, and none matches another.
fn restrictions_on_one_key() {
  statements: List<Said> = List.filled_by(100_000, label => :one_of(0, [label + 1, 0]))
  verify_correction("taking back restrictions", statements, (edit groups) => {
    if take_back(edit groups, statements) != statements.size { panic("the wrong ones went") }
  })
}

// Many merges are in the way of a restriction, and it takes a pass over many labels to see that.
fn repeated_clash() {
  count = 30_000
  labels = span(0, count)
  var statements: List<Said> = [:one_of(0, labels), :one_of(-1, labels.map(label => -label))]
  for key in 1..=count { statements.extend([:same(-key, -key - 1), :same(0, -key)]) }
  verify_correction("overruling merges of clashing groups", statements, (edit groups) => {
    if overrule(edit groups, :one_of(0, copy labels[1..])) != count {
      panic("the wrong merges went")
    }
  })
}

// Two groups are built in rounds, and then separated many times over. That's quick to record, but
// would take about eight times as long if the separations came first. So there's less slack here.
fn late_separations(edit rng: random.Rng) {
  size = 30_000
  var statements = List<Said>(), width = 1
  while width < size {
    for key in width..size by 2 * width {
      statements.extend([:same(key - 1, key), :same(-key, -1 - key)])
    }

    width *= 2
  }

  for _ in 0..5 * size {
    statements.push(:different(1 + rng.below(size - 1), -1 - rng.below(size)))
  }

  overruling: List<Said> = [:same(0, -1), :different(0, size - 1)]
  for statement in overruling {
    verify_correction("overruling with {statement}", statements, (edit groups) => {
      if overrule(edit groups, statement) is none or groups.statements.last() != statement {
        panic("it was refused")
      }
    }, ratio: 5)
  }
}

// With nothing in its way, overruling reads neither the collection nor the protected merges.
fn nothing_in_the_way() {
  var statements = List<Said>()
  for key in 0..30_000 {
    statements.extend([:same(key, key + 1), :different(key, -1 - key), :one_of(key, [0, key])])
  }

  verify_correction("overruling with nothing in the way", statements, (edit groups) => {
    for statement in statements {
      _ = groups.preview_overrule(statement, statements) catch _ { panic("it was refused") }
      if overrule(edit groups, statement, statements) != 0 { panic("a merge went") }
    }
  })
}
